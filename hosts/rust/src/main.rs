//! Compares three bracing layouts, and then takes a tie out of the best one.
//! It takes a number of bays and of stories, which are six each unless they're given.

use designer::{Bracing, Scaffold, COMBINATIONS};
use std::{env, error::Error};
use stet_bamboo::{solve, Buckler, Report, Strength, Verdict};

fn main() -> Result<(), Box<dyn Error>> {
    let sizes: Vec<usize> = env::args().skip(1).map(|arg| arg.parse()).collect::<Result<_, _>>()?;
    let (bays, stories) = match sizes[..] {
        [] => (6, 6),
        [bays, stories] if bays >= 2 && stories >= 2 => (bays, stories),
        _ => return Err("usage: designer [BAYS STORIES], with at least 2 of each".into()),
    };

    for bracing in [Bracing::None, Bracing::Diagonal, Bracing::Cross] {
        let scaffold = Scaffold::new(bays, stories, bracing);
        println!("Bracing: {bracing:?}, {} poles", scaffold.frame.poles.len());
        match solve(&scaffold.frame, &scaffold.loading()) {
            Ok(report) => summarize(&scaffold, &report),
            Err(problem) => println!("  no margins: {problem}"),
        }
    }
    remove_busiest_tie(Scaffold::new(bays, stories, Bracing::Cross))
}

fn summarize(scaffold: &Scaffold, report: &Report) {
    let mut furthest = (0.0, "");
    for (outcome, (name, _)) in report.outcomes.iter().zip(COMBINATIONS) {
        for station in outcome.response.poles.iter().flat_map(|pole| &pole.stations) {
            let moved =
                station.deflection.x.hypot(station.deflection.y).hypot(station.deflection.z);
            if moved > furthest.0 {
                furthest = (moved, name);
            }
        }
    }
    println!("  moves up to {:.0} mm ({})", furthest.0 * 1000.0, furthest.1);

    if let Some(weakest) = &report.weakest_pole {
        let (pole, name) = (&scaffold.names[weakest.pole], COMBINATIONS[weakest.combination].0);
        println!("  weakest pole: {pole}, margin {:.2} ({name})", weakest.margin);
    }
    if let Some(worst) = &report.worst {
        let what = match worst.buckles {
            Buckler::WholeFrame => "the whole frame",
            Buckler::Pole(pole) => &scaffold.names[pole],
        };
        let name = COMBINATIONS[worst.combination].0;
        println!("  buckles first: {what}, margin {:.2} ({name})", worst.margin);
    }
    if let Some(strength) = &report.strength {
        summarize_strength(scaffold, strength);
    }
}

fn summarize_strength(scaffold: &Scaffold, strength: &Strength) {
    let verdict = match strength.verdict {
        Verdict::Holds => "holds",
        Verdict::Incomplete => "incomplete",
        Verdict::Fails => "fails",
    };
    println!("  verdict: {verdict}");
    for &combination in &strength.giving_way {
        println!("  gives way: {}", COMBINATIONS[combination].0);
    }
    if let Some(most) = strength.ranking.first() {
        let (part, name) = (scaffold.name_of(&most.part), COMBINATIONS[most.combination].0);
        println!("  most used: {part}, {:.2} by {} ({name})", most.usage.ratio, most.usage.check);
    }
}

fn remove_busiest_tie(mut scaffold: Scaffold) -> Result<(), Box<dyn Error>> {
    const PULLING: usize = 3;
    let pulls = |report: &Report| -> Vec<f64> {
        report.outcomes[PULLING].response.ties.iter().map(|tie| -tie.force.y).collect()
    };

    let mut before = pulls(&solve(&scaffold.frame, &scaffold.loading())?);
    let busiest = (0..before.len()).max_by(|&a, &b| before[a].total_cmp(&before[b])).unwrap();
    let (tie, pull) = (scaffold.frame.ties.remove(busiest), before.remove(busiest));
    let (pole, name) = (&scaffold.names[tie.at.pole], COMBINATIONS[PULLING].0);
    println!("Without the tie on {pole} at {} m, which held {pull:.0} N ({name})", tie.at.along);

    let report = solve(&scaffold.frame, &scaffold.loading())?;
    for ((tie, was), now) in scaffold.frame.ties.iter().zip(before).zip(pulls(&report)) {
        if (now - was).abs() > pull / 20.0 {
            let pole = &scaffold.names[tie.at.pole];
            println!("  the tie on {pole} at {} m goes from {was:.0} to {now:.0} N", tie.at.along);
        }
    }
    summarize(&scaffold, &report);
    Ok(())
}
