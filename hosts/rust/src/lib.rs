//! Stands in for the design application. It lays out a scaffold of two rows against a wall, with x
//! along the wall, y away from it and z up.

use stet_bamboo::{
    Combination, Foot, FootLimits, Frame, FramePart, Lashing, LashingLimits, Load, LoadCase,
    Loading, Material, Pole, PoleLimits, Section, Spot, Term, Tie, TieLimits, Vector,
};

const BAY: f64 = 1.5;
const STORY: f64 = 2.0;
const WIDTH: f64 = 0.8;
/// The distance between the center lines of two poles that cross.
const BESIDE: f64 = 0.08;
/// How far a pole runs on past its last lashing.
const OVERHANG: f64 = 0.3;

// These limits are only examples. A designer's own have her safety factors in them.
const POLE_LIMITS: PoleLimits =
    PoleLimits { compression: 20e6, tension: 40e6, bending: 30e6, shear: 3e6 };
const LASHING_LIMITS: LashingLimits = LashingLimits { force: 2500.0, moment: 150.0 };
const FOOT_LIMITS: FootLimits =
    FootLimits { push: 10e3, pull: f64::INFINITY, sideways: 2000.0, moment: f64::INFINITY };
const TIE_LIMITS: TieLimits = TieLimits { push: 4000.0, pull: 2500.0, sideways: 1000.0 };

#[derive(Clone, Copy, Debug, PartialEq)]
pub enum Bracing {
    None,
    Diagonal,
    Cross,
}

/// Each combination's name, and its factors on own weight, workers, materials, wind onto the wall,
/// wind along it, and wind from below.
pub const COMBINATIONS: [(&str, [f64; 6]); 6] = [
    ("working", [1.2, 1.5, 1.5, 0.0, 0.0, 0.0]),
    ("working, wind onto the wall", [1.2, 1.5, 1.5, 0.5, 0.0, 0.0]),
    ("working, wind along the wall", [1.2, 1.5, 1.5, 0.0, 0.5, 0.0]),
    ("storm pulling off the wall", [0.9, 0.0, 1.0, -1.5, 0.0, 0.0]),
    ("storm along the wall", [0.9, 0.0, 1.0, 0.0, -1.5, 0.0]),
    ("storm lifting the empty decks", [0.9, 0.0, 0.0, -0.5, 0.0, 1.5]),
];

pub struct Scaffold {
    pub frame: Frame,
    /// A name for each pole.
    pub names: Vec<String>,
    /// The inner and outer standard at each end of a bay.
    standards: Vec<[usize; 2]>,
    /// The transoms of each story, which carry its deck.
    transoms: Vec<Vec<usize>>,
}

pub fn vector(x: f64, y: f64, z: f64) -> Vector {
    Vector { x, y, z }
}

impl Scaffold {
    pub fn new(bays: usize, stories: usize, bracing: Bracing) -> Scaffold {
        let frame = Frame { poles: vec![], lashings: vec![], feet: vec![], ties: vec![] };
        let mut scaffold = Scaffold { frame, names: vec![], standards: vec![], transoms: vec![] };
        for line in 0..=bays {
            scaffold.add_standards(line, stories);
        }
        for story in 1..=stories {
            scaffold.add_story(story);
        }

        let (low, high) = (0.5, stories as f64 * STORY - 0.5);
        if bracing != Bracing::None {
            scaffold.add_brace("rising brace", low, high, WIDTH + BESIDE);
        }
        if bracing == Bracing::Cross {
            scaffold.add_brace("falling brace", high, low, WIDTH + 2.0 * BESIDE);
        }
        scaffold
    }

    /// Workers on the top deck, bricks on the one below, and the wind on the netting and the decks.
    pub fn loading(&self) -> Loading {
        let on_deck = |below_top: usize, up: f64| -> Vec<Load> {
            let transoms = &self.transoms[self.transoms.len() - 1 - below_top];
            let (from, to, per_meter) = (OVERHANG, OVERHANG + WIDTH, vector(0.0, 0.0, up));
            transoms.iter().map(|&pole| Load::Line { pole, from, to, per_meter }).collect()
        };
        let on_netting = |per_meter: Vector| -> Vec<Load> {
            let to = self.transoms.len() as f64 * STORY;
            let line = |&[_, pole]: &[usize; 2]| Load::Line { pole, from: 0.0, to, per_meter };
            self.standards.iter().map(line).collect()
        };
        let cases = [
            on_deck(0, -1500.0),
            on_deck(1, -900.0),
            on_netting(vector(0.0, -120.0, 0.0)),
            on_netting(vector(15.0, 0.0, 0.0)),
            [on_deck(0, 300.0), on_deck(1, 300.0)].concat(),
        ];

        let combination = |(_, factors): &(&str, [f64; 6])| Combination {
            own_weight: factors[0],
            terms: (0..cases.len()).map(|case| Term { case, factor: factors[case + 1] }).collect(),
            movement_limit: None,
        };
        let combinations = COMBINATIONS.iter().map(combination).collect();
        Loading { cases: cases.map(|loads| LoadCase { loads }).to_vec(), combinations }
    }

    pub fn name_of(&self, part: &FramePart) -> String {
        let place = |spot: &Spot| format!("{} at {:.1} m", self.names[spot.pole], spot.along);
        match *part {
            FramePart::Pole(pole) => self.names[pole].clone(),
            FramePart::Lashing(lashing) => {
                let Lashing { first, second, .. } = &self.frame.lashings[lashing];
                format!("the lashing of {} to {}", self.names[second.pole], place(first))
            }
            FramePart::Foot(foot) => {
                format!("the foot of {}", self.names[self.frame.feet[foot].at.pole])
            }
            FramePart::Tie(tie) => format!("the tie on {}", place(&self.frame.ties[tie].at)),
        }
    }

    /// Every other inner standard is tied to the wall at every other story.
    fn add_standards(&mut self, line: usize, stories: usize) {
        let (x, top) = (line as f64 * BAY, stories as f64 * STORY + OVERHANG);
        let pair = [("inner", 0.0), ("outer", WIDTH)].map(|(row, y)| {
            self.add_pole(format!("{row} standard {line}"), vector(x, y, 0.0), vector(x, y, top))
        });
        for pole in pair {
            let foot = Foot::with_defaults(Spot { pole, along: 0.0 }, 5e6);
            self.frame.feet.push(Foot { limits: Some(FOOT_LIMITS), ..foot });
        }
        for story in (2..=stories).step_by(2).filter(|_| line % 2 == 0) {
            let at = Spot { pole: pair[0], along: story as f64 * STORY };
            let (toward, limits) = (vector(0.0, -1.0, 0.0), Some(TIE_LIMITS));
            self.frame.ties.push(Tie { at, toward, stiffness: 5e5, sideways: 2e3, limits });
        }
        self.standards.push(pair);
    }

    fn add_story(&mut self, story: usize) {
        let (standards, z) = (self.standards.clone(), story as f64 * STORY);
        let end = (standards.len() - 1) as f64 * BAY + OVERHANG;
        for (row, name, y) in [(0, "inner", BESIDE), (1, "outer", WIDTH - BESIDE)] {
            let name = format!("{name} ledger of story {story}");
            let ledger = self.add_pole(name, vector(-OVERHANG, y, z), vector(end, y, z));
            for (line, pair) in standards.iter().enumerate() {
                self.lash(pair[row], z, ledger, OVERHANG + line as f64 * BAY);
            }
        }

        let mut transoms = vec![];
        for (line, pair) in standards.iter().enumerate() {
            let (x, z) = (line as f64 * BAY + BESIDE, z + BESIDE);
            let name = format!("transom {line} of story {story}");
            let (butt, tip) = (vector(x, -OVERHANG, z), vector(x, WIDTH + OVERHANG, z));
            let transom = self.add_pole(name, butt, tip);
            self.lash(pair[0], z, transom, OVERHANG);
            self.lash(pair[1], z, transom, OVERHANG + WIDTH);
            transoms.push(transom);
        }
        self.transoms.push(transoms);
    }

    /// A brace runs across the whole outer face, and is lashed to every standard.
    fn add_brace(&mut self, name: &str, from_z: f64, to_z: f64, y: f64) {
        let bays = (self.standards.len() - 1) as f64;
        let brace = self.add_pole(name.into(), vector(0.0, y, from_z), vector(bays * BAY, y, to_z));
        let length = (bays * BAY).hypot(to_z - from_z);
        for (line, [_, outer]) in self.standards.clone().into_iter().enumerate() {
            let share = line as f64 / bays;
            self.lash(outer, from_z + (to_z - from_z) * share, brace, length * share);
        }
    }

    fn add_pole(&mut self, name: String, butt: Vector, tip: Vector) -> usize {
        self.names.push(name);
        self.frame.poles.push(Pole {
            butt,
            tip,
            butt_section: Section { diameter: 0.09, wall: 0.009 },
            tip_section: Section { diameter: 0.07, wall: 0.007 },
            material: Material { elastic_modulus: 1e10, shear_modulus: 8e8, density: 750.0 },
            limits: Some(POLE_LIMITS),
        });
        self.frame.poles.len() - 1
    }

    fn lash(&mut self, first: usize, along_first: f64, second: usize, along_second: f64) {
        self.frame.lashings.push(Lashing {
            first: Spot { pole: first, along: along_first },
            second: Spot { pole: second, along: along_second },
            slip: 2e5,
            scissor: 150.0,
            roll: 400.0,
            limits: Some(LASHING_LIMITS),
        });
    }
}
