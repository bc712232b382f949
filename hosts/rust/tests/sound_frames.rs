//! The owner's scaffolds that stand on few feet, or on ground that has moved.

mod common;

use common::{report, sunk};
use designer::{vector, Bracing, Scaffold};
use stet_bamboo::{Bearing, Check, Contact, FramePart, Outcome, Report, Verdict};
use stet_bamboo::{Loading, Usages, Vector};

const OWN_WEIGHT: [f64; 6] = [1.0, 0.0, 0.0, 0.0, 0.0, 0.0];

/// The scaffold's loads in one combination, whose factors are in the order of `COMBINATIONS`.
fn combined(scaffold: &Scaffold, factors: [f64; 6]) -> Loading {
    let mut loading = scaffold.loading();
    loading.combinations.truncate(1);
    let combination = &mut loading.combinations[0];
    combination.own_weight = factors[0];
    for term in &mut combination.terms {
        term.factor = factors[term.case + 1];
    }
    loading
}

#[track_caller]
fn assert_close(actual: f64, expected: f64) {
    assert!((actual - expected).abs() <= 0.01 * expected.abs(), "{actual} isn't {expected}");
}

/// These feet are planted, and the rest are lifted.
#[track_caller]
fn assert_on(outcome: &Outcome, feet: &[usize]) {
    let contact = |foot| if feet.contains(&foot) { Contact::Planted } else { Contact::Lifted };
    assert_eq!(outcome.contacts, (0..outcome.contacts.len()).map(contact).collect::<Vec<_>>());
}

/// The same, and they push so hard to 1% or 1 N.
#[track_caller]
fn assert_pushes(outcome: &Outcome, feet: &[usize], pushes: &[f64]) {
    assert_on(outcome, feet);
    for (&foot, &push) in feet.iter().zip(pushes) {
        let found = outcome.response.feet[foot].force.z;
        assert!((found - push).abs() <= (0.01 * push).max(1.0), "foot {foot} pushes with {found}");
    }
}

#[track_caller]
fn assert_holds(report: &Report, frame_margin: f64) {
    assert_close(report.outcomes[0].frame_buckling.margin, frame_margin);
    assert_eq!(report.strength.as_ref().unwrap().verdict, Verdict::Holds);
}

#[track_caller]
fn usages(report: &Report) -> &Usages {
    match &report.strength.as_ref().unwrap().bearings[0] {
        Bearing::Stands(usages) => usages,
        Bearing::GivesWay => panic!("it gave way"),
    }
}

#[test]
fn a_storm_leaves_four_feet_planted_and_the_ties_hold() {
    let scaffold = Scaffold::new(6, 5, Bracing::Cross);
    let report = report(&scaffold, &combined(&scaffold, [1.0, 0.0, 0.0, -1.5, 0.0, 1.2]));
    assert_pushes(&report.outcomes[0], &[1, 3, 4, 6], &[93.0, 97.0, 4.0, 4.6]);
    assert_holds(&report, 43.0);
    let ranking = report.strength.unwrap().ranking;
    let tie = ranking.iter().find(|entry| entry.part == FramePart::Tie(4)).unwrap();
    assert_close(tie.usage.ratio, 0.95);
}

#[test]
fn a_small_scaffold_holds_on_one_planted_foot() {
    let scaffold = Scaffold::new(2, 2, Bracing::Cross);
    let report = report(&scaffold, &combined(&scaffold, [0.9, 0.0, 0.0, -0.5, 1.5, 0.5]));
    assert_on(&report.outcomes[0], &[0]);
    assert_holds(&report, 28.0);
}

#[test]
fn a_planted_foot_that_bears_little_can_lower_the_margin() {
    let mut scaffold = Scaffold::new(3, 2, Bracing::None);
    scaffold.frame.ties.remove(1);
    let outcome =
        &report(&scaffold, &combined(&scaffold, [0.9, 0.0, 0.0, -1.5, 1.5, 0.0])).outcomes[0];

    // It could also rest on feet 1 and 3, or on 1, 3 and 5, but the search doesn't go there.
    assert_pushes(outcome, &[0, 1, 5, 7], &[5.0, 275.0, 365.0, 150.0]);
    assert_close(outcome.frame_buckling.margin, 1.13);
}

#[test]
fn a_foot_slides_if_its_grip_would_have_the_ground_pull_it() {
    let mut scaffold = Scaffold::new(2, 2, Bracing::Cross);
    let factors = [1.0, 0.0, 0.0, 1.0, 1.5, 0.0];
    let sliding = report(&scaffold, &combined(&scaffold, factors));
    let outcome = &sliding.outcomes[0];
    for (foot, push) in [93.2, 53.9, 124.0, 50.6, 93.4, 348.0].into_iter().enumerate() {
        let contact = if foot == 1 { Contact::Sliding } else { Contact::Planted };
        assert_eq!(outcome.contacts[foot], contact);
        assert_close(outcome.response.feet[foot].force.z, push);
    }
    let force = &outcome.response.feet[1].force;
    assert_eq!((force.x, force.y), (0.0, 0.0));
    assert_holds(&sliding, 7.0);

    // The span above the foot has a free end.
    let span = &outcome.pole_buckling[1];
    assert_eq!((span.from, span.to), (0.0, 0.5));
    assert_close(span.capacity, 169_000.0);

    // It goes on sliding under sway, so no sideways force governs it.
    let usage = usages(&sliding).feet[1].as_ref().unwrap();
    assert_close(usage.ratio, 0.00528);
    assert_eq!(usage.check, Check::Push);

    scaffold.frame.feet[1].is_anchored = true;
    assert_close(
        report(&scaffold, &combined(&scaffold, factors)).outcomes[0].response.feet[1].force.z,
        -39.0,
    );
}

#[test]
fn of_a_parts_limits_that_are_used_equally_the_first_is_named() {
    let scaffold = Scaffold::new(2, 2, Bracing::Cross);
    let report = report(&scaffold, &combined(&scaffold, [0.0; 6]));
    let usages = usages(&report);
    for (parts, check) in [
        (&usages.poles, Check::AxialAndBending { along: 0.0 }),
        (&usages.lashings, Check::Force),
        (&usages.feet, Check::Push),
        (&usages.ties, Check::Push),
    ] {
        assert!(!parts.is_empty());
        for usage in parts.iter().map(|usage| usage.as_ref().unwrap()) {
            assert_eq!((usage.ratio, &usage.check), (0.0, &check));
        }
    }
    assert_eq!(report.strength.unwrap().verdict, Verdict::Holds);
}

#[test]
fn a_stiff_scaffold_holds_on_the_three_feet_that_uneven_ground_leaves_it() {
    let mut scaffold = Scaffold::new(2, 3, Bracing::Cross);
    scaffold.frame.ties.clear();
    for lashing in &mut scaffold.frame.lashings {
        (lashing.scissor, lashing.roll) = (5e3, 5e3);
    }
    let sinks = [0.04, 0.01, 0.0, 0.01, 0.045, 0.045];
    let loading = sunk(combined(&scaffold, OWN_WEIGHT), sinks.into_iter().enumerate(), 1.0);
    let report = report(&scaffold, &loading);
    assert_pushes(&report.outcomes[0], &[1, 2, 3], &[33.0, 470.0, 616.0]);
    assert_holds(&report, 5.88);
}

#[test]
fn a_weightless_scaffold_just_goes_down_however_a_foots_distance_is_given() {
    let mut scaffold = Scaffold::new(6, 6, Bracing::Cross);
    scaffold.frame.ties.clear();
    let feet: Vec<usize> = (0..14).collect();
    for parts in [vec![(0.001, 1.0), (0.009, 1.0)], vec![(0.1, 0.1)]] {
        let others = feet.iter().filter(|&&foot| foot != 3).map(|&foot| (foot, 0.01));
        let mut loading = sunk(combined(&scaffold, [0.0; 6]), others, 1.0);
        for (distance, factor) in parts {
            loading = sunk(loading, [(3, distance)], factor);
        }
        let outcome = &report(&scaffold, &loading).outcomes[0];
        assert_pushes(outcome, &feet, &[0.0; 14]);
        for station in outcome.response.poles.iter().flat_map(|pole| &pole.stations) {
            assert_close(station.deflection.z, -0.01);
        }
    }
}

#[test]
fn an_anchored_scaffold_follows_a_settlement_at_any_angle_on_the_map() {
    for degrees in 0..90 {
        let (sin, cos) = f64::from(degrees).to_radians().sin_cos();
        let turned = |p: &Vector| vector(p.x * cos - p.y * sin, p.x * sin + p.y * cos, p.z);
        let moved = |p: Vector| vector(p.x + 500_000.0, p.y + 5_400_000.0, p.z);
        let mut scaffold = Scaffold::new(6, 6, Bracing::Cross);
        for pole in &mut scaffold.frame.poles {
            (pole.butt, pole.tip) = (moved(turned(&pole.butt)), moved(turned(&pole.tip)));
        }
        for tie in &mut scaffold.frame.ties {
            tie.toward = turned(&tie.toward);
        }
        for foot in &mut scaffold.frame.feet {
            foot.is_anchored = true;
        }

        let report = report(&scaffold, &sunk(combined(&scaffold, [0.0; 6]), [(7, 0.005)], 1.0));
        let foot = &report.outcomes[0].response.feet[7];
        assert_close(foot.force.z, -1508.0);
        assert_eq!(foot.point, scaffold.frame.poles[7].butt);
        assert_holds(&report, 64.6);
    }
}
