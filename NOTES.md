# Notes

## Rules that must always hold
1. The supports balance the loads I put on, in force and in moment, in every combination.
2. When I'm told the weakest pole and the combination that governs it, no pole is closer to
   buckling in any combination, including those where the wind lifts or pulls.
3. If my frame can swing freely, I'm told where it's loose, and I get no margins.
4. The whole frame's margin is for the first way that it buckles, and never a later one.
5. A foot that isn't anchored never holds the frame down.
6. If my input makes no sense, or the numbers can't be trusted, I get an error and not an answer.
   If that's only so of a deflected frame, its combination gives way.
7. When I'm told that it holds, every part has limits, and in no combination does anything buckle,
   give way or pass a limit.
8. No part is used more, in any combination that stands, than the ranking says.
9. Valid limits never change a deflection, force, contact or margin.
10. If the ground sinks equally under every foot of a frame that has no ties, the frame just goes
    down with it, and no force or margin changes by more than rounding. In any frame, distances that
    differ only by the rounding of their sums and factors are equal, however I split them among
    loads and factors. In a tied frame, one that differs so from zero is zero. A thousandth of a
    millimeter is a real difference.
11. A foot slides only if its grip keeps lifting it and it sinks without, and then it only holds its
    pole up. No foot is said to slide, in a report or when I'm told that the frame lifts off, if the
    frame would rest with the same feet down and all of them planted. It rests if it isn't loose,
    the ground pulls on no unanchored foot, and every lifted foot is clear of its ground. Sliding
    feet get their grip back all together in that way, or not at all. In the deflected frame, a
    sliding foot goes on sliding when sway presses it down, and gets no grip back unless it lifts
    first.

## Other rules
These are the ones that neither SPEC.md nor README.md gives.

### The frame and its margins
- A span of a pole ends at a lashing, at a planted foot, or where ties hold it in two directions, of
  which a sliding foot may give one. It's judged by its thinnest section and its greatest
  compression, and at twice its length if an end is free.
- A margin of a billion or more is given as infinity. Of equal margins, the first pole and the first
  combination are named, and a pole is named before the whole frame.
- A pole that can only spin about its own length is loose. So is a frame that's within some
  millionths of its size of being able to swing. Any other gets margins, however far it moves.
- If one combination lifts the frame loose, no combination gets margins. The first such is named,
  with every foot that has lifted or is sliding.
- The search for the feet that let go follows one path, and a second only if the first doesn't end.
- Poles that meet at less than about 6° are lapped: they roll about the line between them, and
  scissor about both other axes. With no roll stiffness, a lap also hinges out of its poles' plane,
  unless they're parallel to some millionths.
- Where a frame is on the map changes only the points in its report, once its own coordinates have
  been rounded to floats.
- Poles are joined only by lashings, even where their ends coincide.
- A lashing acts halfway between its two spots, which can't be more than twice the two poles'
  diameters apart.
- A spot may be a millionth of its pole's length past an end.
- An index above 2^56 is refused by the crate itself, as a bad argument and not as invalid input.
- A spot that's within a pole's radius of an end or of another spot shares that one's station.
  Loads never change which station a foot, a lashing or a tie has.

### Settlement
- A settlement is a load that sinks the ground under one foot, anchored or not, straight down. A
  negative one heaves. The foot follows through its own stiffness, and the wall stays where it is.
- A combination's factor multiplies it, and those of one foot add up. It may be the only load, and
  its forces count like any others.
- An unanchored foot lifts from, and lands on, the ground where that is now. So one that the ground
  has sunk away from is reported as lifted, even if it has gone down too.
- If uneven ground leaves a frame free to rock between lifted feet, and no load brings it down on
  either side, it's said to lift off.
- Deflections and movement are measured from where the frame was drawn, so they include the sinking.
- It's invalid input if its foot isn't in the frame or its distance isn't finite, even if no
  combination uses it, and its case and load are named. Zero is valid, and changes nothing.

### Strength
- A part has all of its limits or none. A limit is above zero, and may be infinite. Any other is
  invalid input, and its part or combination is named.
- One limit anywhere, even an infinite one or one on movement, has every combination checked. With
  none, there's no strength check, and it costs no time.
- Limits are judged in the deflected frame, where the axial forces behind the frame's margin also
  act on the deflections, in one pass. It starts on the feet that are reported. An unanchored foot
  may then lift, and a lifted one may land.
- A combination that gives way has no usages, and the ranking leaves it out.
- A part's usage is the greatest over its limits, and of those that are used equally, the first is
  named. Each force or moment counts by its whole size. Push and pull are vertical for a foot, and
  along its direction for a tie. A foot that isn't anchored uses none of its pull limit.
- A pole's usage is that of its worst cut, wherever that is, with forces resolved along and across
  the pole as it was drawn. At a cut, it's the greater of:
  - axial stress over the compression or tension strength, plus the greatest bending stress over
    the bending strength;
  - twice the shear force over the area, plus the greatest twisting stress, over the shear strength.
- Cuts between spots that share a station count too, unless the spots are within a
  hundred-thousandth of the pole's length of each other.
- Movement is that of a pole's center line, between stations too. It isn't a part, so it isn't
  ranked, and a combination needs no limit on it for the frame to hold.
- The ranking has each part with limits once, the most used first. Of equals, poles come first,
  then lashings, feet and ties, each in order, and the first combination is named.
