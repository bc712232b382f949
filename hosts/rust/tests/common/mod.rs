//! What both files of tests share.

use designer::Scaffold;
use stet_bamboo::{solve, Load, LoadCase, Loading, Report, Term};

#[track_caller]
pub fn report(scaffold: &Scaffold, loading: &Loading) -> Report {
    match solve(&scaffold.frame, loading) {
        Ok(report) => report,
        Err(problem) => panic!("{problem}"),
    }
}

/// Adds a load case that sinks each of these feet by its distance, to every combination.
pub fn sunk(
    mut loading: Loading,
    settlements: impl IntoIterator<Item = (usize, f64)>,
    factor: f64,
) -> Loading {
    for combination in &mut loading.combinations {
        combination.terms.push(Term { case: loading.cases.len(), factor });
    }
    let loads = settlements.into_iter().map(|(foot, distance)| Load::Settlement { foot, distance });
    loading.cases.push(LoadCase { loads: loads.collect() });
    loading
}
