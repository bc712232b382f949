# Notes

## Open questions
- **What is a single pole's margin?** SPEC.md doesn't say. Here it's the hand check that a
  scaffolder would make: the Euler load of each span between lashings, over the compression in it.
  That takes the lashings to stay put. Whether they do is the whole frame's margin, which is often
  the lower of the two, so both have to be read.
- **Can the ground hold a foot down when the wind lifts?** Here it can't, unless the foot is marked
  as anchored. Any other foot lifts, and the rest of the frame takes its load.
- **Can a tie push?** Here every tie both pulls and pushes, as a wire with a strut beside it does.
  A wire alone can't be described.
- **Should a frame that's nearly loose get margins?** Here it does, unless it's within some
  millionths of swinging, even if it's reported to move by more than its own size. A linear answer
  means little by then, but SPEC.md gives no limit on deflection, so the application has to look at
  it.
- **How accurate does the frame's margin have to be?** SPEC.md doesn't say. Spots that share a
  station have overstated it by up to 9%, though rarely by 1%. Giving them their own would make
  slivers of elements, and more frames would be refused as ill-conditioned.

## Rules that must always hold
1. The supports balance the loads I put on, in force and in moment, in every combination.
2. When I'm told the weakest pole and the combination that governs it, no pole is closer to
   buckling in any combination, including those where the wind lifts or pulls.
3. If my frame can swing freely, I'm told where it's loose, and I get no margins.
4. The whole frame's margin is for the first way that it buckles, and never a later one.
5. A foot that only rests on the ground never holds the frame down.
6. If my input makes no sense, or the numbers can't be trusted, I get an error and not an answer.

## Other rules
- A span of a pole ends at a lashing, at a planted foot, or where ties hold it in two directions, of
  which a sliding foot may give one. It's judged by its thinnest section and its greatest
  compression, and at twice its length if an end is free.
- A margin of a billion or more is given as infinity. Of equal margins, the first pole and the first
  combination are named, and a pole is named before the whole frame.
- Every load grows with a margin, including the poles' own weight.
- A pole that can only spin about its own length is loose. So is a frame that's within some
  millionths of its size of being able to swing.
- If one combination lifts the frame loose, no combination gets margins. The first such is named,
  with every foot that has lifted or is sliding.
- A foot that isn't anchored keeps all its grip and its rocking stiffness while it bears, however
  lightly. If its grip keeps lifting it and it sinks without, it's reported as sliding, and only
  holds the pole up.
- Poles that meet at less than about 6° are lapped: they roll about the line between them, and
  scissor about both other axes. With no roll stiffness either pole can spin, so unless they're
  parallel, such a lap also hinges out of their plane, as a crossing does.
- Poles are joined only by lashings, even where their ends coincide.
- A lashing's two spots can't be more than twice the two poles' diameters apart.
- A spot may be a millionth of its pole's length past an end.
- A spot that's within a pole's radius of an end or of another spot shares that one's station.
  Loads never change which station a foot, a lashing or a tie has.
