# bamboo

A structural library for bamboo scaffolds, written in Stet for a Rust program to call. You give it
tapered poles, lashings, feet, wall ties and load combinations. It gives back deflections, member
forces, reactions, buckling margins for each pole and for the whole frame, and the combination
that's worst. Give the parts their limits, and it also says whether the frame is strong enough. If
the frame can swing freely, it tells you where instead.

## Try it

    stet release bamboo.stet --lib rust -o dist/rust
    cargo run --offline --manifest-path hosts/rust/Cargo.toml

That builds the crate, and runs the small caller in hosts/rust. It compares three bracing layouts
for a six-story scaffold, with each one's verdict and most used part, then removes a tie and shows
where the load goes.

## Call it

Add `stet_bamboo = { path = "dist/rust" }` to your dependencies. There's one function, `solve`, and
it keeps nothing between calls, so to remove a tie, take it out of `frame.ties` and solve again.
Units are meters, newtons, pascals and kilograms, and z points up. `cargo doc` describes each field.

```rust
use stet_bamboo::*;

fn main() -> Result<(), Box<dyn std::error::Error>> {
    let v = |x, y, z| Vector { x, y, z };
    let post = Pole {
        butt: v(0.0, 0.0, 0.0),
        tip: v(0.0, 0.0, 3.0),
        butt_section: Section { diameter: 0.08, wall: 0.008 },
        tip_section: Section { diameter: 0.07, wall: 0.007 },
        material: Material { elastic_modulus: 1e10, shear_modulus: 8e8, density: 750.0 },
        limits: Some(PoleLimits { compression: 20e6, tension: 40e6, bending: 30e6, shear: 3e6 }),
    };
    let at = |along| Spot { pole: 0, along };
    let foot = Foot { at: at(0.0), stiffness: 1e7, rocking: 1e5, is_anchored: true, limits: None };
    let frame = Frame { poles: vec![post], lashings: vec![], feet: vec![foot], ties: vec![] };

    let worker = Load::Point { at: at(3.0), force: v(0.0, 0.0, -800.0) };
    let loading = Loading {
        cases: vec![LoadCase { loads: vec![worker] }],
        combinations: vec![Combination {
            own_weight: 1.2,
            terms: vec![Term { case: 0, factor: 1.5 }],
            movement_limit: Some(0.1),
        }],
    };

    let report = solve(&frame, &loading)?;
    println!("the foot carries {:.0} N", report.outcomes[0].response.feet[0].force.z);
    if let Some(worst) = report.worst {
        println!("{:?} has a margin of {:.2}", worst.buckles, worst.margin);
    }
    if let Some(strength) = report.strength {
        println!("{:?}, with no limits on {:?}", strength.verdict, strength.without_limits);
    }
    Ok(())
}
```

A margin is the factor by which all of a combination's loads could grow before something buckles.
Read `report.worst` first: the whole frame often sways long before its `weakest_pole` would buckle.

| Problem | Meaning |
|-|-|
| `Invalid` | A part of the input makes no sense. It says which, and why. |
| `Loose` | The frame can swing. It lists the poles that move, how, and the lashings that hinge. |
| `LiftsOff` | The same, once a combination has lifted some feet or set them sliding. It names those too, and `contacts` says which did what. |
| `Unsettled`, `IllConditioned` | No answer could be trusted, as when stiffnesses are absurdly far apart. |

A frame may be able to rest on more than one set of feet, and `solve` doesn't try every set. The
order in which you list the feet can then change the margins and the verdict, or whether the frame
lifts off.

### Settlement

`Load::Settlement { foot: 7, distance: 0.005 }` sinks the ground under `frame.feet[7]` by 5 mm, and
a negative distance heaves it. It goes in a load case like any other load, so a combination's factor
multiplies it, and it grows with a margin. An anchored foot is dragged down. An unanchored one follows
only while it's pressed, and is otherwise `Lifted`. The wall stays put. Deflections and movement are
measured from where you drew the frame, so they include the sinking. Distances that differ only by
the rounding of their sums and factors are equal.

### Strength

A pole, a lashing, a foot or a tie may have `limits`, and a combination a `movement_limit`. Each is
above zero, and may be infinite. If there are none anywhere, `report.strength` is `None`, and costs
no time. Otherwise every combination is judged in the frame as it has deflected, so the forces behind
a usage include sway, which those in `report.outcomes` leave out. A usage is demand over limit, so 1
is fully used. NOTES.md has the rules.

| In `report.strength` | Meaning |
|-|-|
| `bearings` | For each combination, that it gives way, or else each usage, what governs it and where. |
| `ranking` | The parts that have limits, the most used first, each with its governing combination. |
| `giving_way` | The combinations whose frame margin is 1 or less, or whose deflected frame is loose, unstable or can't be solved. The ranking leaves them out. |
| `without_limits` | The parts that weren't checked. |
| `verdict` | `Fails` if a combination gives way, a usage is above 1 or a pole's margin is 1 or less. Otherwise `Incomplete` if a part has no limits, and otherwise `Holds`. |

## The model

- **Poles** are elastic beams that stretch, twist and bend, without shear deformation.
- **A lashing** is a set of springs against slipping, scissoring and rolling, halfway between two
  poles that may cross side by side.
- **A pole's margin** is Euler's load over the compression, for its weakest span between lashings.
- **The frame's margin** is its lowest linear buckling load, from the axial forces in its poles and
  in the rigid arms that join them to their lashings.
- **The deflected frame** comes from one second-order pass, in which those same axial forces act on
  the deflections. Unanchored feet may lift or land in it.
- **The solver** is a sparse Cholesky factorization, with Lanczos's method for buckling. With six
  combinations, 70 poles take about 0.1 s, 700 take 3 s, and 2,000 take 20 s and 1 GB. The strength
  check adds about two thirds to the time.

Poles are still taken to be straight, in the strength check too, and deflections to be small. A real
pole is bowed, so it bends more under compression, and gives way sooner. Neither margins nor usages
have a safety factor in them: those are yours to put in, by lowering the limits or raising the
loads. A foot's limit on sideways force is fixed, and doesn't follow its friction.

## What's proved, checked and tested

The proofs are about calls that return a report or a problem. None says that a sound frame gets a
report, or that a call can't panic. They also take as given the mesh and the springs that are made
from your input, and what a settlement does to the frame. All of those are only tested.

So are two searches: the one for a free swing, and the one for the feet that lift or slide.

### Proved
- **Input** is refused as `Invalid` just when it breaks a rule in src/sense.stet. Which part gets
  the blame is only tested. An index above 2^56 is refused by the crate itself, as a bad argument.
- **There's no report if a swing is found,** either with every foot planted, or on what's left of
  the feet in any combination. You get `Loose`, with that swing, just when one is found with every
  foot planted.
- **`LiftsOff`** names at least one foot, and just those that its `contacts` call lifted or sliding.
  It has the swing that's found without their hold.
- **Reactions fit the contacts.** An anchored foot stays planted, a lifted one has no force or
  moment, and a sliding one has only a vertical force.
- **A pole's margin comes from the forces that are reported for the same combination.** It's Euler's
  load over the greatest compression, for the weakest of its spans on the feet that are left. It's
  infinite only if that comes to a billion or more, or there's no compression. Working out the
  forces, a section's inertia and where a pole is held is only tested.
- **The ground stays put** in a combination that has no settlement.
- **Every combination is weighed.** Each has an outcome, with a margin for every pole.
  - No pole, in any combination, has a lower margin than the weakest pole that's named, and the named
    combination gives it that margin. None is named only if all of those margins are infinite.
  - The ranking has every pole once, with its worst combination, the weakest first.
  - No pole's margin and no frame margin is lower than that of the worst combination that's named.
- **Strength is judged just when something has a limit,** and then in every combination. One that
  stands has a frame margin above 1, and a usage for just what has limits, from its own deflected
  frame. Working out that frame's forces and movements, and a usage from them, is only tested. It's
  also only tested that a sound combination doesn't give way.
  - If the verdict is `Holds`, every part has limits, every combination stands, every margin is
    above 1, and no usage of a part or of movement is above 1.
  - Each verdict is given just when the table above says. `giving_way` lists just the combinations
    that `bearings` says give way, and `without_limits` just the parts that have no limits.
  - The ranking has each part that has a usage once, with its greatest and the first combination
    that gives it, the most used first. Of equals, poles come first, then lashings, feet and ties.

### Checked on every call
It's proved that no report skips these checks. Their own sums and factoring are only tested.
- The reactions in `report.outcomes` balance the loads in force and in moment, to a millionth of the
  total load. Those of the deflected frame, which are behind the usages, aren't checked for balance.
- The ground pulls on no foot that isn't anchored, by more than a millionth of the total load. So a
  sliding foot only pushes up.
- A settlement adds nothing to that total. If it moves one support against another, both checks
  allow up to 1 mN more for rounding, and otherwise nothing more. For the check of pull, it's proved
  that the allowance is at most 1 mN, and that there's none without a settlement.
- Before a foot is said to slide, in `report.outcomes` or in `LiftsOff`, the frame is tried with the
  same feet down and all of them planted, and isn't found to rest so. That this trial finds a rest
  whenever there is one is only tested. The deflected frame has no such trial.
- The meshed frame is still stable at the margin that's given for it, under that combination's own
  axial forces and on the feet that are left, so that margin isn't a higher mode's. An infinite one is
  checked at a billion, unless nothing is in compression. That a margin isn't too low is only
  tested.
- A combination stands only if no swing is found on the feet that its sway leaves down, and the
  meshed frame is stable on them.

### Only tested
- **Limits change nothing else:** the rest of a report, or a refusal, is exactly the same without
  them, on drawn frames.
- **Settlements,** by hand on feet of 1e3 to 1e22 N/m, and against the dense calculation on drawn
  frames, for deflections, axial forces, margins, which feet lift and the deflected frame.
  - One of zero changes no report and no refusal.
  - If the ground sinks equally under a frame with no ties, its deflections go down by that much,
    the rest of its outcome is exactly the same, and its parts' usages change only by rounding.
  - With each distance split among drawn loads and factors, a weightless frame still just goes down,
    and a thousandth of a millimeter more still lifts a foot.
- **Sliding,** against the dense calculation, on drawn frames and poles that lie on up to 30 feet.
  Where a foot slides, the frame wouldn't rest with the same feet all planted.
- **Coming to rest on many feet,** against the dense calculation, on drawn poles with up to 80.
- **Map coordinates,** on drawn frames up to 10,000 km out. The report or the refusal is exactly
  that of the same shape at the origin, but for its points.
- **The deflected frame,** against the textbook's beam-columns, and against the dense calculation on
  drawn frames with margins down to 1.05. Forces in lashings, feet and ties agree to 0.01% of the
  largest, and moments in poles to 1%.
- **The worst cut and the furthest point,** by hand, and against closely spaced cuts on drawn frames.
- **By hand:** cantilevers, a cone, portals, a seesaw, and Euler's and Greenhill's columns.
  hosts/rust/tests tries whole scaffolds.
- **Loose poles and hinges,** against an exact calculation in whole numbers, on drawn frames of up
  to six poles, both with every foot planted and once feet have let go.
- **The frame's margin, poles' margins, deflections, axial forces and which feet lift,** against a
  separate, dense calculation on drawn frames of up to six poles. With no taper and the same
  stations, the frame's margin agrees to 0.02%. With a taper and three times the elements it agrees
  to 1%, if no two spots share a station.
- **Toppling in one plane,** on drawn stiff frames on one soft foot, against a rigid body's margin.
- **Tipping over or coming to rest,** on drawn seesaws of up to 60 m, against statics, also where
  the ground has sunk away from both ends.
- **Splices,** at drawn angles: either pole can spin, and their order makes no difference.
- **Statics,** on drawn frames: each pole's own balance, the forces at every cut, and that margins
  stay the same when a frame is turned and moved.

The separate calculations share this library's model of a lashing, and nothing has been compared with
another structural program or a real scaffold.

### Known limits
- The frame's margin leaves out buckling that comes from bending or twisting. In a rough trial,
  counting moments moved the demo's worst margins by under 1%, but lowered one under uplift from 141
  to 21, and a bracket's on a lashing that rolls easily from 293 to 0.8.
- A pole's margin takes every lashing to hold it, so it can misrank poles. A splice or a loose offcut
  at mid-height quadruples a post's margin, and a tie just beside a lashing can cut one many times
  over.
- An unanchored foot keeps its grip and its rocking stiffness even if it bears nothing, so a post of
  37 N can hold 1,500 N·m.
- A wire that only pulls can't be described.
- Rounded coordinates are enough to make a lap with no roll stiffness hinge, so give a splice some.
- Two spots on a pole that are closer than its radius share a station. That overstated the frame's
  margin by more than 1% in 1 of 1,898 drawn frames that had such spots, and then by 6%.
- A span may have as few as four elements. That overstates the frame's margin for a steep taper, by
  3% for a pole that thins to a sixth, and many times over if only a twentieth of a span is in
  compression. The pole's own margin was far lower in both cases.
- `LiftsOff` errs on the safe side. The search for the feet that let go follows one path, so it may
  miss another set of feet on which the frame could come to rest. There was one for 57 of 8,169
  drawn frames that lifted off, and with settlements for 28 of 2,458.
- So does giving way. The deflected frame could have come to rest on other feet for 32 of 1,663
  drawn combinations that gave way with a frame margin above 1.
- Near a margin of 1, sway magnifies the mesh's error. If the frame's margin is 0.8% too high, as a
  clamped span's is, the sway is understated by about 1% at a margin of 2, and 8% at 1.1.
- The search for feet is slow if uplift all but cancels the weight of a long frame. One such
  combination took 5 s with 30 bays, and two minutes with 100. So it is if many different settlements
  are a weightless frame's only load, which took 11 s with 30 bays. A pole that lies on many close
  feet took up to 1 s with 130 of them, and 16 s with 800.
- A frame that's nearly loose may get a report with huge deflections, or `IllConditioned`.
- Lashings of 1e14 N/m or more can cost the frame's margin a few percent in rounding.
