# Reviews

## 2027-01-07, at b76d315, after settlements

Two bugs. Both refuse a frame that stands. Unless it says otherwise, a pole is 80 mm across with an
8 mm wall and moduli of 10 GPa and 0.8 GPa, feet are resting, and every factor is 1. `Scaffold` is
the one in hosts/rust.

### Bug 1. A frame that rests firmly is called loose, with feet "sliding" that nothing pushes sideways
- **Input.** A level pole of 4.5 m and 750 kg/m³, with feet at 0, 1.5, 3 and 4.5 m, each of 1e10 N/m
  and 1 N·m/rad. Its loads are its own weight, and settlements of 0.01 m at foot 0 and 0.02 m at
  foot 3.
- **Right answer.** Feet 0 and 3 are lifted, and feet 1 and 2 are planted and push with 29.9 N each.
  The ends sag only 1.9 mm, so how much further the ground has gone can't matter. The library gives
  just that if both ends sink 0.01 m, or both 0.025 m.
- **What it did.** `LiftsOff`: "foot 0 is lifted, foot 1 is sliding, foot 2 is sliding, foot 3 is
  lifted, and the frame can swing freely". So no combination gets margins.
- **Why it's not the known limit.** README.md allows the search to miss another set of feet. Here it
  has the right feet down. NOTES.md lets a foot slide only if its grip keeps lifting it, and here the
  grip carries nothing.
- **How often.** With feet of 5e6 N/m, and each end sunk by 5, 10, 15, 20, 25, 30, 40 or 50 mm, 24 of
  the 64 pairs are refused. It's far rarer in whole scaffolds, but it happens:
  - Take `Scaffold::new(2, 3, Bracing::Cross)`, with no ties, and every `scissor` and `roll` at 5e3.
    Load it with its own weight, and sink feet 0 to 5 by 40, 10, 0, 10, 45 and 45 mm.
  - It gets `LiftsOff`, with feet 1 and 3 sliding and foot 2 planted. With only those three feet,
    anchored, they push with 33, 471 and 616 N, the other standards clear the ground, the frame's
    margin is 5.87 and the verdict is `Holds`.

### Bug 2. Ground that sinks equally lifts a frame off, if one foot's distance is given in two parts
- **Input.** `Scaffold::new(6, 6, Bracing::Cross)` with no ties, and one combination with an
  `own_weight` of 0. Foot 3 has settlements of 0.001 m and 0.009 m, and each other foot one of 0.01 m.
- **Right answer.** The frame goes down 0.01 m with every foot planted, by rule 11 in NOTES.md, since
  settlements of one foot add up. It does so with 0.004 m and 0.006 m.
- **What it did.** `LiftsOff`, with 12 of the 14 feet lifted. Likewise the ticket's beam, with no load
  but those distances and the two parts at its middle foot, has both end feet `Lifted`.
- It takes a combination with no other load. With its own weight, the scaffold stays planted.

### Known gaps that could hurt, for the owner to decide
README.md names each of these. The first two give `Holds` with no warning.
- **A resting foot holds any moment.** A 3 m post of 37 N stands alone on a resting foot of 1e7 N/m
  and 1e5 N·m/rad, whose moment limit is infinite. With 200 N sideways at its top, it `Holds`, with a
  frame margin of 247. A real one falls over.
- **Nothing rolls over.** A 1 m bracket on a clamped 1 m post, with 100 N at its tip, `Holds` with a
  frame margin of 293, whether its lashing's `roll` is 400 or 5 N·m/rad.
- **Any lashing ends a span.** A 0.3 m offcut that's lashed only to the middle of a pinned 3 m post
  takes the post's own margin from 4.34 to 17.4. The frame's stays at 4.34.
- **A short length in compression is missed.** With only the lowest twentieth of a post compressed,
  the frame's margin is infinite, and on a finer mesh it's 101,000. The pole's own was 87 in both.

### What else was tried, from Rust, on a release build
- 16,000 drawn scaffolds of up to six bays, with settlements and heave, in wind and without, on soft
  and rigid feet. None got a panic, `Unsettled` or `IllConditioned`. In the 4,000 where it was looked
  at, no lifted foot was below its ground. Three had a sliding foot where the same feet could all
  have stayed planted, with a frame margin up to 15% lower.
- 20,000 beams on three to six feet. 46 got `LiftsOff`, and the ten that were looked at were bug 1.
- 6,000 anchored scaffolds with stiffnesses from 1e4 to 1e12 N/m. None was refused, and the feet's
  pushes from loads and from settlements added up to within 1e-10 N.
- 90 scaffolds with no settlement, against the build from before the ticket. The answers were
  identical, and took the same time.
- Trenches, bowls and random ground under 60 bays, and under 30 bays of 20 stories. A combination
  took up to 3.3 s, or 13 s with no other load. README.md's slow uplift, and its rounding on very
  stiff lashings, didn't show up in a few tries. Its limits on giving way weren't measured again.
