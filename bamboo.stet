// Shows how a bamboo scaffold bends, which poles are closest to buckling, and under which loads.
