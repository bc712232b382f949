# Notes

## Open questions
- **What is a single pole's margin?** SPEC.md doesn't say. Here it's the hand check that a
  scaffolder would make: the Euler load of each span between lashings, over the compression in it.
  That takes the lashings to stay put. Whether they do is the whole frame's margin, which is often
  the lower of the two, so both have to be read. The check can misrank poles. Any lashing ends a
  span, so a splice or a loose offcut at mid-height quadruples a post's margin. And a tie just beside
  a lashing can cut one many times over, by compressing a few centimeters of a span. The alternative
  is a buckling analysis for each pole, which is slower, and can't be checked by hand.
- **Should bending count toward the frame's margin?** Here only axial forces do, so a bracket or a
  beam never rolls over sideways. Counting moments too moved the demo's worst margins by under 1%,
  but lowered those in its storms by up to 11%, and one under uplift from 141 to 21. A bracket on a
  lashing that rolls easily went from 293 to 0.8. Such figures depend on how a lashing's moment
  turns with its poles, which the input doesn't say.
- **Can the ground hold a foot down when the wind lifts?** Here it can't, unless the foot is marked
  as anchored. Any other foot lifts, and the rest of the frame takes its load.
- **How much can a resting foot hold?** Here it keeps all its grip and its rocking stiffness until
  it's pulled, even if it bears nothing. So a post of 37 N on such a foot can hold 1,500 N·m, and a
  weightless prop steadies a frame that the least push would tip away from it. A limit would need
  each foot's friction and size.
- **Can a tie push?** Here every tie both pulls and pushes, as a wire with a strut beside it does.
  A wire alone can't be described.
- **Should a frame that's nearly loose get margins?** Here it does, unless it's within some
  millionths of swinging, even if it's reported to move by more than its own size. A linear answer
  means little by then, but SPEC.md gives no limit on deflection, so the application has to look at
  it.
- **How accurate does the frame's margin have to be?** SPEC.md doesn't say. Spots that share a
  station have overstated it by up to 6%, though rarely by 1%. Giving them their own would make
  slivers of elements, and more frames would be refused as ill-conditioned.
- **Is a rare false `LiftsOff` acceptable?** Here the search for the feet that let go follows one
  path. Trying every set of feet would double the time with each foot, and would give margins for a
  resting state that the frame may never reach.
- **Can a lap with no roll stiffness still resist bending?** Here either pole can spin, so unless
  they're parallel to some millionths, it also hinges out of their plane, as a crossing does. Rounded
  coordinates are enough to cause that, so give a splice some roll stiffness. If it resisted, a pole
  that can spin wouldn't be found loose.

## Rules that must always hold
1. The supports balance the loads I put on, in force and in moment, in every combination.
2. When I'm told the weakest pole and the combination that governs it, no pole is closer to
   buckling in any combination, including those where the wind lifts or pulls.
3. If my frame can swing freely, I'm told where it's loose, and I get no margins.
4. The whole frame's margin is for the first way that it buckles, and never a later one.
5. A foot that only rests on the ground never holds the frame down.
6. If my input makes no sense, or the numbers can't be trusted, I get an error and not an answer.

## Other rules
- A span of a pole ends at a lashing, at a planted foot, or where ties hold it in two directions, of
  which a sliding foot may give one. It's judged by its thinnest section and its greatest
  compression, and at twice its length if an end is free.
- A margin of a billion or more is given as infinity. Of equal margins, the first pole and the first
  combination are named, and a pole is named before the whole frame.
- Every load grows with a margin, including the poles' own weight.
- A pole that can only spin about its own length is loose. So is a frame that's within some
  millionths of its size of being able to swing.
- If one combination lifts the frame loose, no combination gets margins. The first such is named,
  with every foot that has lifted or is sliding.
- If a resting foot's grip keeps lifting it and it sinks without, it's reported as sliding, and only
  holds the pole up.
- Poles that meet at less than about 6° are lapped: they roll about the line between them, and
  scissor about both other axes.
- Poles are joined only by lashings, even where their ends coincide.
- A lashing's two spots can't be more than twice the two poles' diameters apart.
- A spot may be a millionth of its pole's length past an end.
- A spot that's within a pole's radius of an end or of another spot shares that one's station.
  Loads never change which station a foot, a lashing or a tie has.
