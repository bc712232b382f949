mod common;

use common::{report, sunk};
use designer::{Bracing, Scaffold, COMBINATIONS};
use stet_bamboo::{solve, stet, Buckler, Contact, Flaw, Mistake, Part, Problem, Report};
use stet_bamboo::{Check, FramePart, Verdict};

const PULLING: usize = 3;

fn six_stories(bracing: Bracing) -> Scaffold {
    Scaffold::new(6, 6, bracing)
}

fn problem(scaffold: &Scaffold) -> Problem {
    match solve(&scaffold.frame, &scaffold.loading()) {
        Err(stet::Error::Failed(problem)) => problem,
        other => panic!("expected a problem, and got {:?}", other.err()),
    }
}

#[test]
fn the_wall_and_the_ground_take_all_of_the_wind() {
    let scaffold = six_stories(Bracing::Cross);
    let report = report(&scaffold, &scaffold.loading());
    let response = &report.outcomes[PULLING].response;
    let held: f64 = response.ties.iter().chain(&response.feet).map(|each| each.force.y).sum();
    let wind = 1.5 * 120.0 * 12.0 * 7.0;
    assert!((held + wind).abs() < 1e-4, "{held}");
}

#[test]
fn a_removed_tie_hands_its_load_to_its_neighbors() {
    let mut scaffold = six_stories(Bracing::Cross);
    let mut before =
        report(&scaffold, &scaffold.loading()).outcomes.swap_remove(PULLING).response.ties;
    let removed = before.remove(4);
    scaffold.frame.ties.remove(4);
    let after = report(&scaffold, &scaffold.loading()).outcomes.swap_remove(PULLING).response.ties;

    let gains = before.iter().zip(&after).filter(|(_, tie)| {
        (tie.point.x - removed.point.x).hypot(tie.point.z - removed.point.z) < 4.1
    });
    let gained: Vec<f64> = gains.map(|(old, new)| old.force.y - new.force.y).collect();
    assert_eq!(gained.len(), 4);
    assert!(gained.iter().all(|&gain| gain > 0.0), "{gained:?}");
    assert!(gained.iter().sum::<f64>() > 0.9 * -removed.force.y);
}

#[test]
fn a_scaffold_that_holds_fails_once_a_removed_tie_overloads_the_next() {
    let mut scaffold = six_stories(Bracing::Cross);
    assert_eq!(report(&scaffold, &scaffold.loading()).strength.unwrap().verdict, Verdict::Holds);

    scaffold.frame.ties.remove(7);
    let strength = report(&scaffold, &scaffold.loading()).strength.unwrap();
    assert_eq!(strength.verdict, Verdict::Fails);
    let most = &strength.ranking[0];
    assert_eq!((&most.part, most.combination), (&FramePart::Tie(4), PULLING));
    assert_eq!(most.usage.check, Check::Pull);
}

#[test]
fn the_storm_that_works_a_lashing_hardest_is_far_from_buckling() {
    let scaffold = six_stories(Bracing::Cross);
    let report = report(&scaffold, &scaffold.loading());
    let most = &report.strength.unwrap().ranking[0];
    assert!(matches!(most.part, FramePart::Lashing(_)) && most.usage.check == Check::Force);
    assert_eq!(COMBINATIONS[most.combination].0, "storm along the wall");
    assert!(report.outcomes[most.combination].frame_buckling.margin > 10.0);
}

#[test]
fn a_brace_that_was_never_lashed_is_named() {
    let mut scaffold = six_stories(Bracing::Diagonal);
    let brace = scaffold.frame.poles.len() - 1;
    scaffold.frame.lashings.retain(|lashing| lashing.second.pole != brace);
    let Problem::Loose(looseness) = problem(&scaffold) else { panic!("it should be loose") };
    assert_eq!(looseness.poles.iter().map(|each| each.pole).collect::<Vec<_>>(), [brace]);
}

#[test]
fn a_bad_number_is_traced_to_its_part() {
    let mut scaffold = six_stories(Bracing::None);
    scaffold.frame.ties[2].at.along = 99.0;
    let problem = problem(&scaffold);
    assert_eq!(
        problem,
        Problem::Invalid(Flaw { part: Part::Tie(2), mistake: Mistake::OffThePole })
    );
    assert_eq!(problem.to_string(), "tie 2: it's beyond an end of its pole");
}

#[test]
fn a_brace_more_than_doubles_the_frames_margin() {
    let [bare, braced] = [Bracing::None, Bracing::Diagonal]
        .map(six_stories)
        .map(|scaffold| report(&scaffold, &scaffold.loading()).worst.unwrap());
    assert_eq!(bare.buckles, Buckler::WholeFrame);
    assert!(braced.margin > 2.0 * bare.margin, "{bare:?} {braced:?}");
}

#[test]
fn a_scaffold_with_no_ties_blows_over() {
    let mut scaffold = six_stories(Bracing::Cross);
    scaffold.frame.ties.clear();
    let Problem::LiftsOff { combination, lift_off } = problem(&scaffold) else { panic!() };
    assert_eq!(COMBINATIONS[combination].0, "working, wind onto the wall");
    assert_eq!(lift_off.looseness.poles.len(), scaffold.frame.poles.len());

    let feet = 0..scaffold.frame.feet.len();
    let let_go: Vec<_> = feet.filter(|&foot| lift_off.contacts[foot] != Contact::Planted).collect();
    assert!(!let_go.is_empty());
    assert_eq!(lift_off.feet, let_go);
}

#[test]
fn a_tall_scaffold_with_no_ties_blows_over_too() {
    let mut scaffold = Scaffold::new(6, 20, Bracing::Cross);
    scaffold.frame.ties.clear();
    let problem = problem(&scaffold);
    let Problem::LiftsOff { combination, lift_off } = problem else { panic!("{problem}") };
    assert_eq!(COMBINATIONS[combination].0, "working, wind onto the wall");
    assert_eq!(lift_off.feet, [1, 3, 5, 7, 9, 11, 13], "the outer row lifts");
    assert_eq!(lift_off.looseness.poles.len(), scaffold.frame.poles.len());
}

#[test]
fn twenty_stories_of_thirty_bays_are_solved() {
    let scaffold = Scaffold::new(30, 20, Bracing::Cross);
    let report = report(&scaffold, &scaffold.loading());
    assert_eq!(report.ranking.len(), 724);
    assert!(report.worst.unwrap().margin < report.weakest_pole.unwrap().margin);
    assert!(report.strength.unwrap().giving_way.is_empty());
}

#[test]
fn a_sunken_foot_hands_its_load_to_its_neighbors() {
    let scaffold = six_stories(Bracing::Cross);
    let before = report(&scaffold, &scaffold.loading());
    let after = report(&scaffold, &sunk(scaffold.loading(), [(7, 0.005)], 1.0));
    let push = |report: &Report, foot: usize| report.outcomes[0].response.feet[foot].force.z;
    let gain = |foot| push(&after, foot) - push(&before, foot);
    assert!(gain(7) < -100.0 && gain(5) > 50.0 && gain(9) > 50.0);

    let carried = |report: &Report| -> f64 {
        let response = &report.outcomes[0].response;
        response.feet.iter().chain(&response.ties).map(|each| each.force.z).sum()
    };
    assert!((carried(&after) - carried(&before)).abs() < 1e-4);
}

#[test]
fn a_settlement_of_a_missing_foot_is_traced_to_its_load() {
    let scaffold = six_stories(Bracing::None);
    let loading = sunk(scaffold.loading(), [(13, 0.005), (14, 0.005)], 1.0);
    let error = solve(&scaffold.frame, &loading).unwrap_err();
    assert_eq!(error.to_string(), "load 1 of case 5: it names a foot that isn't in the frame");
}

#[test]
fn twenty_stories_are_solved_beside_a_trench() {
    let scaffold = Scaffold::new(30, 20, Bracing::Cross);
    let outer_row = (1..scaffold.frame.feet.len()).step_by(2).map(|foot| (foot, 0.005));
    let report = report(&scaffold, &sunk(scaffold.loading(), outer_row, 1.0));
    assert!(report.outcomes[0].response.poles[1].stations[0].deflection.z < -0.005);
    assert!(report.strength.unwrap().giving_way.is_empty());
}
