# bamboo

This library helps a scaffold designer compare bracing layouts before she orders poles. Her Rust
program gives it the poles, lashings, feet, wall ties and combinations of loads. It tells her how
the frame bends, which poles are closest to buckling and which combination is worst. If she gives
the parts their limits, it also says whether the frame is strong enough. If the frame can swing
freely, it tells her where instead.

Read the [known limits](#known-limits) before you rely on an answer, since some of them can make an
unsafe frame look safe.

## Run it

The library is written in Stet. These commands build it as a Rust crate, and run the example caller
in hosts/rust, which compares three layouts for a six-story scaffold and then removes a tie.

```sh
stet release bamboo.stet --lib rust -o dist/rust
cargo run --offline --manifest-path hosts/rust/Cargo.toml
```

In your own program, add `stet_bamboo = { path = "dist/rust" }` to the dependencies, and call
`solve`. Units are meters, newtons, pascals and kilograms, and z points up. `cargo doc` describes
each field. This program stands a worker on one anchored post.

```rust
use stet_bamboo::*;

fn main() -> Result<(), Box<dyn std::error::Error>> {
    let v = |x, y, z| Vector { x, y, z };
    let post = Pole {
        butt: v(0.0, 0.0, 0.0),
        tip: v(0.0, 0.0, 3.0),
        butt_section: Section { diameter: 0.08, wall: 0.008 },
        tip_section: Section { diameter: 0.07, wall: 0.007 },
        material: Material { elastic_modulus: 1e10, shear_modulus: 8e8, density: 750.0 },
        limits: Some(PoleLimits { compression: 20e6, tension: 40e6, bending: 30e6, shear: 3e6 }),
    };
    let at = |along| Spot { pole: 0, along };
    let foot = Foot { at: at(0.0), stiffness: 1e7, rocking: 1e5, is_anchored: true, limits: None };
    let frame = Frame { poles: vec![post], lashings: vec![], feet: vec![foot], ties: vec![] };

    let worker = Load::Point { at: at(3.0), force: v(0.0, 0.0, -800.0) };
    let loading = Loading {
        cases: vec![LoadCase { loads: vec![worker] }],
        combinations: vec![Combination {
            own_weight: 1.2,
            terms: vec![Term { case: 0, factor: 1.5 }],
            movement_limit: Some(0.1),
        }],
    };

    let report = solve(&frame, &loading)?;
    println!("the foot carries {:.0} N", report.outcomes[0].response.feet[0].force.z);
    if let Some(worst) = report.worst {
        println!("{:?} has a margin of {:.2}", worst.buckles, worst.margin);
    }
    if let Some(strength) = report.strength {
        println!("{:?}, with no limits on {:?}", strength.verdict, strength.without_limits);
    }
    Ok(())
}
```

It prints:

```text
the foot carries 1242 N
Pole(0) has a margin of 1.54
Incomplete, with no limits on [Foot(0)]
```

`solve` keeps nothing between calls, so to remove a tie, take it out of `frame.ties` and solve
again. To sink the ground under a foot, put a `Load::Settlement` in a load case.

## Read the answer

A *margin* is the factor by which all of a combination's loads, including own weight and
settlements, could grow before something buckles. Read `report.worst` first, because the whole frame
often sways long before its `weakest_pole` would buckle. `report.outcomes` has each combination's
deflections, forces and margins, and says which feet lift or slide.

`report.strength` is there if anything has a limit. It judges the frame as it has deflected, so its
forces include sway, which those in `report.outcomes` leave out. A *usage* is demand over limit, so
1 is fully used. A combination *gives way* if its frame margin is 1 or less, or its deflected frame
is loose, unstable or can't be solved. The verdict is `Fails` if a combination gives way, a usage is
above 1, or a pole's margin is 1 or less. Otherwise it's `Incomplete` if a part has no limits, and
`Holds` if every part has them.

In place of a report, you may get one of these problems.

| Problem | Meaning |
|-|-|
| `Invalid` | A part of the input makes no sense. It says which, and why. |
| `Loose` | The frame can swing freely. It lists the poles that move and the lashings that hinge. |
| `LiftsOff` | The frame can swing once a combination has lifted feet or set them sliding. It names those too. |
| `Unsettled` | The search for the feet that lift didn't end. |
| `IllConditioned` | The numbers are too extreme for an answer that can be trusted. |

[NOTES.md](NOTES.md) has the exact rules.

## Known limits

### These can make an unsafe frame look safe

- **An unanchored foot never tips or skids.** Until it's pulled and lifts, it keeps all of its grip
  and rocking stiffness, even if it bears nothing. A lone 3 m post that weighs 37 N `Holds` with
  200 N sideways at its top, though a real one falls over. Give such a foot no rocking stiffness, or
  a limit on moment. Its limit on sideways force doesn't follow friction, so check that yourself.
- **Nothing rolls over.** The frame's margin counts only axial forces, and not bending or twisting.
  A bracket on a lashing that rolls easily `Holds` with a margin of 293, where 0.8 is nearer the
  truth. In a rough trial, the example scaffold's worst margins were hardly affected, but one under
  uplift fell from 141 to 21. Check brackets and beams by hand.
- **Poles are taken to be straight, and there's no safety factor.** A real pole is bowed, so it
  bends more and gives way sooner. Deflections are also taken to be small, with none from shear.
  Lower your limits or raise your loads to allow for this.
- **Every tie pushes as well as pulls,** like a wire with a strut beside it. A wire alone can't be
  described, and would go slack where the model's tie holds the frame off the wall.
- **A pole's margin trusts every lashing to stay put.** A splice or a loose offcut at mid-height
  quadruples a post's margin, and a tie just beside a lashing can cut one many times over. So the
  wrong pole may be named as the weakest. The frame's margin isn't fooled, so read both.
- **The frame's margin can miss a short length in compression.** If only a twentieth of a span is
  compressed, it's many times too high, or infinite. A pole that thins to a sixth makes it 3% too
  high. The pole's own margin was far lower in both cases.
- **The order of the feet can decide the answer.** A frame may be able to come to rest on several
  sets of feet, and the search doesn't try them all. Listing the feet in reverse can change the
  margins and the verdict, or turn a report into `LiftsOff`. If feet lift, try both orders.
- **Rounded coordinates can hide a free swing.** A loose frame that's drawn at an angle and rounded
  to millimeters may get a report, with a high margin for its weakest pole. Any frame that's nearly
  loose may get one too, or `IllConditioned`. Take a frame margin near zero or huge deflections to
  mean that it's loose.
- **Sway is understated close to buckling.** The frame's margin can be 0.8% too high for a clamped
  span. The sway behind its usages is then 1% too small at a margin of 2, and 8% at 1.1, so leave
  room there.
- **Two details can cost the frame's margin a few percent.** Spots on a pole that are closer than
  its radius are joined rigidly, which on rare frames has overstated it by 6%. Lashings of 1e14 N/m
  or more lose digits to rounding, so give them their real stiffness.

### These can reject a sound frame, or keep you waiting

- **`LiftsOff` can be a false alarm.** About one in a hundred random frames that got it could have
  come to rest on other feet.
- **So can giving way.** Of random combinations that gave way with a frame margin above 1, about two
  in a hundred could have stood on other feet. One scaffold gives way at a margin of 302, and holds
  with slightly more wind or slightly less. Vary the loads a little before you redesign.
- **A splice with no roll stiffness may be called a hinge,** just because its coordinates were
  rounded. Give it some.
- **Large frames take time.** With six combinations, 70 poles take about 0.1 s, 700 take 3 s, and
  2,000 take 20 s and 1 GB. The strength check adds about two thirds.
- **Finding the feet that lift can be slow.** Uplift that all but cancels a frame's weight took 5 s
  with 30 bays, and two minutes with 100. Many settlements with no other load took 13 s with 30 bays
  or more, and a pole that lies on 800 feet took 16 s.

## What's proved, and what's only tested

The proofs cover every call that returns. They don't say that a sound frame gets a report, or that a
call can't panic.

**These are proved.**

- Input is refused as `Invalid` just when it breaks a rule in src/sense.stet.
- If a free swing is found, on all of the feet or on those that a combination leaves, you get no
  report. `Loose` and `LiftsOff` have the swing that was found, and `LiftsOff` names just the feet
  that let go.
- An anchored foot stays planted, a lifted one holds nothing, and a sliding one has only a vertical
  force. The ground stays put unless there's a settlement.
- A pole's margin is Euler's load over the greatest compression in its weakest span, under the
  forces that are reported for the same combination.
- Every combination is weighed. No pole has a lower margin than the weakest that's named, and
  nothing has a lower one than the worst combination. Each pole is ranked by its worst.
- If anything has a limit, every combination is judged, with usages from its own deflected frame.
  The ranking of parts, the lists and the verdict follow from those usages and the margins. So if
  the frame `Holds`, every part has limits, every margin is above 1, and no usage is above 1.

**These are checked on every call.** It's proved that no answer skips the checks, but their own
arithmetic is only tested.

- The supports in `report.outcomes` balance the loads, in force and in moment, and the ground pulls
  on no unanchored foot. Both hold to a millionth of the total load, plus up to 1 mN on uneven
  ground. The deflected frame isn't checked for balance.
- The frame is still stable at the margin that it's given, so that margin isn't a later mode's.
- Before a foot is said to slide, the frame is tried with the same feet down and all of them
  planted.
- A combination stands only if its deflected frame is stable, and no swing is found in it.

**The rest is only tested.** That includes the model itself, in which poles are elastic beams and
lashings, feet and ties are springs. So it includes the deflections, forces, settlements and usages,
where a pole is held, that the frame's margin isn't too low, and that a sound combination doesn't
give way. It also includes the searches for a free swing and for the feet that lift or slide, which
part is blamed for invalid input, and that neither limits nor a place on the map change anything
else.

The tests compare the library with textbook cases, and with separate, slower calculations on small
random frames. Frame margins agree with those to 0.02%, or to 1% with tapered poles and a finer
mesh. The separate calculations share this library's model of a lashing, and **nothing has been
compared with another structural program or a real scaffold.**

## Work on it

`solve` is in bamboo.stet, and each file in src/ begins by saying what it's for. A combination goes
through src/outcome.stet, and then through src/strength.stet. The tests share src/samples.tests,
src/readings.tests and tests/helpers. The files src/sense.stet, src/judgment.stet and
src/spans.stet, the sums in src/balance.stet and the tests' plain calculations repeat the code on
purpose, so that one slip can't change both. These commands check a change, and the example above.

```sh
stet prove --thorough
stet test --thorough --scripts
```
