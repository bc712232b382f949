# Notes

## Open questions
- **What is a single pole's margin?** SPEC.md doesn't say. Here it's the hand check that a
  scaffolder would make: the Euler load of each span between lashings, over the compression in it.
  That takes the lashings to stay put. Whether they do is the whole frame's margin, which is often
  the lower of the two, so both have to be read.
- **Can the ground hold a foot down when the wind lifts?** Here it can't, unless the foot is marked
  as anchored. Any other foot lifts, and the rest of the frame takes its load.
- **Can a tie push?** Here every tie both pulls and pushes, as a wire with a strut beside it does.
  A wire alone can't be described.

## Rules that must always hold
1. The supports balance the loads I put on, in force and in moment, in every combination.
2. When I'm told the weakest pole and the combination that governs it, no pole is closer to
   buckling in any combination, including those where the wind lifts or pulls.
3. If my frame can swing freely, I'm told where it's loose, and I get no margins.
4. The frame doesn't buckle under a smaller multiple of the loads than the margin I'm given.
5. A foot that only rests on the ground never holds the frame down.
6. If my input makes no sense, or the numbers can't be trusted, I get an error and not an answer.
