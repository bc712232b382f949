# Reviews

Bugs 1 to 5 below have since been fixed, and their inputs are tests.

## 2027-01-07, at b76d315, after settlements

Two bugs. Both refuse a frame that stands. Unless it says otherwise, a pole is 80 mm across with an
8 mm wall and moduli of 10 GPa and 0.8 GPa, feet are resting, and every factor is 1. `Scaffold` is
the one in hosts/rust.

### Bug 1. A frame that rests firmly is called loose, with feet "sliding" that nothing pushes sideways
- **Input.** A level pole of 4.5 m and 750 kg/m³, with feet at 0, 1.5, 3 and 4.5 m, each of 1e10 N/m
  and 1 N·m/rad. Its loads are its own weight, and settlements of 0.01 m at foot 0 and 0.02 m at
  foot 3.
- **Right answer.** Feet 0 and 3 are lifted, and feet 1 and 2 are planted and push with 29.9 N each.
  The ends sag only 1.9 mm, so how much further the ground has gone can't matter. The library gives
  just that if both ends sink 0.01 m, or both 0.025 m.
- **What it did.** `LiftsOff`: "foot 0 is lifted, foot 1 is sliding, foot 2 is sliding, foot 3 is
  lifted, and the frame can swing freely". So no combination gets margins.
- **Why it's not the known limit.** README.md allows the search to miss another set of feet. Here it
  has the right feet down. NOTES.md lets a foot slide only if its grip keeps lifting it, and here the
  grip carries nothing.
- **How often.** With feet of 5e6 N/m, and each end sunk by 5, 10, 15, 20, 25, 30, 40 or 50 mm, 24 of
  the 64 pairs are refused. It's far rarer in whole scaffolds, but it happens:
  - Take `Scaffold::new(2, 3, Bracing::Cross)`, with no ties, and every `scissor` and `roll` at 5e3.
    Load it with its own weight, and sink feet 0 to 5 by 40, 10, 0, 10, 45 and 45 mm.
  - It gets `LiftsOff`, with feet 1 and 3 sliding and foot 2 planted. With only those three feet,
    anchored, they push with 33, 471 and 616 N, the other standards clear the ground, the frame's
    margin is 5.87 and the verdict is `Holds`.

### Bug 2. Ground that sinks equally lifts a frame off, if one foot's distance is given in two parts
- **Input.** `Scaffold::new(6, 6, Bracing::Cross)` with no ties, and one combination with an
  `own_weight` of 0. Foot 3 has settlements of 0.001 m and 0.009 m, and each other foot one of 0.01 m.
- **Right answer.** The frame goes down 0.01 m with every foot planted, by rule 11 in NOTES.md, since
  settlements of one foot add up. It does so with 0.004 m and 0.006 m.
- **What it did.** `LiftsOff`, with 12 of the 14 feet lifted. Likewise the ticket's beam, with no load
  but those distances and the two parts at its middle foot, has both end feet `Lifted`.
- It takes a combination with no other load. With its own weight, the scaffold stays planted.

### Known gaps that could hurt, for the owner to decide
README.md names each of these. The first two give `Holds` with no warning.
- **A resting foot holds any moment.** A 3 m post of 37 N stands alone on a resting foot of 1e7 N/m
  and 1e5 N·m/rad, whose moment limit is infinite. With 200 N sideways at its top, it `Holds`, with a
  frame margin of 247. A real one falls over.
- **Nothing rolls over.** A 1 m bracket on a clamped 1 m post, with 100 N at its tip, `Holds` with a
  frame margin of 293, whether its lashing's `roll` is 400 or 5 N·m/rad.
- **Any lashing ends a span.** A 0.3 m offcut that's lashed only to the middle of a pinned 3 m post
  takes the post's own margin from 4.34 to 17.4. The frame's stays at 4.34.
- **A short length in compression is missed.** With only the lowest twentieth of a post compressed,
  the frame's margin is infinite, and on a finer mesh it's 101,000. The pole's own was 87 in both.

### What else was tried, from Rust, on a release build
- 16,000 drawn scaffolds of up to six bays, with settlements and heave, in wind and without, on soft
  and rigid feet. None got a panic, `Unsettled` or `IllConditioned`. In the 4,000 where it was looked
  at, no lifted foot was below its ground. Three had a sliding foot where the same feet could all
  have stayed planted, with a frame margin up to 15% lower.
- 20,000 beams on three to six feet. 46 got `LiftsOff`, and the ten that were looked at were bug 1.
- 6,000 anchored scaffolds with stiffnesses from 1e4 to 1e12 N/m. None was refused, and the feet's
  pushes from loads and from settlements added up to within 1e-10 N.
- 90 scaffolds with no settlement, against the build from before the ticket. The answers were
  identical, and took the same time.
- Trenches, bowls and random ground under 60 bays, and under 30 bays of 20 stories. A combination
  took up to 3.3 s, or 13 s with no other load. README.md's slow uplift, and its rounding on very
  stiff lashings, didn't show up in a few tries. Its limits on giving way weren't measured again.

## 2027-01-07, at cbc6315, a second look

The code is the same as in the review above. This one looked at lifting without settlement, other
kinds of scaffold, and giving the same frame in another order or place. Three bugs, none of which
was seen to give a false `Holds`. Poles and `Scaffold` are as above. *Factors* are those of one
combination, in the order of `COMBINATIONS`: own weight, workers, materials, wind onto the wall, along
it and from below. The right answers come from the library itself, on the input that each describes.

### Bug 3. Wind alone sets feet "sliding" that could stay planted, which changes margins and verdicts
It looks like bug 1, but needs no settlement, and happens to the demo's own tied scaffolds. NOTES.md
lets a foot slide only if its grip keeps lifting it. In each case below, the library has the right
feet down. With just those feet, anchored, each of them pushes, and the other standards clear the
ground. So none should slide.

| Input | Factors | Right answer | What it did |
|-|-|-|-|
| `Scaffold::new(3, 2, Bracing::None)`, less tie 1 | 0.9, 0, 0, -1.5, 1.5, 0 | Feet 0, 1, 5 and 7 are planted, and foot 0 pushes with 5 N. The frame's margin is 1.13. | Foot 0 slides, and the margin is **4.54**. The verdict is `Fails` either way. |
| `Scaffold::new(6, 5, Bracing::Cross)` | 1, 0, 0, -1.5, 0, 1.2 | Feet 1, 3, 4 and 6 are planted. It `Holds`, and tie 4's usage is 0.95. | Feet 4 and 6 slide. It `Fails`, and that usage is 1.16. |
| `Scaffold::new(2, 2, Bracing::Cross)` | 0.9, 0, 0, -0.5, 1.5, 0.5 | Foot 0 is planted. It `Holds`, with a frame margin of 28.0. | `LiftsOff`, with foot 0 sliding. With 0.49 for the last factor, it `Holds`. |

- **How often.** 43 of 40,000 drawn combinations of wind on such scaffolds, of which 4 got `LiftsOff`.
- **A small case for a test.** A level pole of 4 m and 750 kg/m³ lies on 13 evenly spaced feet, from
  end to end, of 1e10 N/m and 1 N·m/rad. It has its own weight, and 5,000 N down at 0.5 m. Foot 12 is
  `Sliding`, though it pushes with 8.6 N and nothing acts sideways.

### Bug 4. A pole that lies on firm ground gets `Unsettled`
- **Input.** That same pole and its weight, on 61 such feet, with the 5,000 N at 2.5 m, or at 3.5 m.
- **Right answer.** A report. It's symmetric, and with the load at 1.5 m it `Holds`, on feet 22 and 23
  with 2,575 and 2,457 N. So at 2.5 m, feet 38 and 37 push with those. It also `Holds` at 2.5 m if
  the feet are listed from the other end.
- **What it did.** "it's unclear which feet combination 0 lifts".
- **How often.** 32 of 60,000 drawn poles on 4 to 61 feet. All were of 4 m, on 61 feet of 1e10 N/m.

### Bug 5. In map coordinates, a settlement that's the only load can get `IllConditioned`
- **Input.** `Scaffold::new(6, 6, Bracing::Cross)` with every foot anchored, turned 5° counterclockwise
  about z with its ties, and then moved by (500,000, 5,400,000, 0), as on a UTM grid. The only load is
  a settlement of 0.005 m at foot 7, with an `own_weight` of 0.
- **Right answer.** What it gives at the origin: foot 7 pulls with 1,508 N, the frame's margin is 64.6,
  and it `Holds`. Floats are good to a nanometer there.
- **What it did.** "the frame's sizes, stiffnesses or loads are too extreme to solve".
- **How often.** At 19 of the 90 whole angles from 0° to 89°. At none with its own weight, with
  resting feet, or with y at 815,000 or 2,500,000.

### More known gaps that could hurt, for the owner to decide
README.md names each of these, but doesn't say that the order of the feet can matter.
- **A frame that's far from buckling can give way.** `Scaffold::new(2, 3, Bracing::Diagonal)`, with
  factors of 0.9, 0, 0, -0.5, 0.5 and 0.61, gives way at a frame margin of 302, so it `Fails`. With
  0.60 or 0.62 for the last factor, it `Holds`, and no usage is above 0.19.
- **The order of the feet can decide the answer.** Take `Scaffold::new(4, 3, Bracing::Cross)`, with
  every `scissor` and `roll` at 1e3, and factors of 0.9, 0, 0, -1, -3 and 0.5. It gets a report with a
  frame margin of 26.9, but `LiftsOff` if `frame.feet` is reversed. In one other frame, reversing them
  turned `Holds` into giving way.
- **Rounding to millimeters hides a free swing.** Three 4.3 m posts stand 1.5 m apart in a line, on
  anchored pins, with two ledgers in their plane and no ties. Along x, that's `Loose`. Turned about z,
  with coordinates rounded to a millimeter, it gets a report at 58 of 90 angles. Under its own weight,
  the frame's margin is then below 0.0001, but nothing says where it's loose, and at 17°
  `weakest_pole` has a margin of 279.

### What else was tried, from Rust, on a release build
- 5,000 drawn towers, birdcages and single rows, some with rakers, on sole poles or hung from ties.
  Each was solved again turned, in map coordinates, with its poles end for end, with its feet in
  reverse, and on a finer mesh. Turning and moving changed nothing by more than 2%. The others did
  in 16, all of which had feet that let go.
- 30,000 such frames, less those with a settlement, and 46,000 combinations on `Scaffold`. None got a
  panic, `Unsettled` or `IllConditioned`.
- 400 calls on four threads gave identical reports, and memory stayed level.
- A birdcage of 405 poles and 2,700 lashings took 3.5 s for one combination. Uplift on 30 bays took
  2 s at most. Lashings of up to 1e18 N/m moved one scaffold's margin by under 0.1%.
