// What it takes for the designer's input to make sense. Only claims use this. It repeats the rules
// in flaws.stet on purpose, so that a slip there isn't also here.

import ./frame { Combination, Foot, Frame, Lashing, Load, Loading, Pole, Section, Spot, Tie }

pub spec fn makes_sense(frame: Frame, loading: Loading) -> Bool {
  frame.poles.size > 0
    and (every pole in frame.poles { is_pole(pole) })
    and (every lashing in frame.lashings { is_lashing(frame, lashing) })
    and (every foot in frame.feet { is_foot(frame, foot) })
    and (every tie in frame.ties { is_tie(frame, tie) })
    and (every case in loading.cases {
      every load in case.loads { is_load(frame, load) }
    })
    and loading.combinations.size > 0
    and every combination in loading.combinations { is_combination(loading, combination) }
}

spec fn is_amount(x: F64) -> Bool { 0.0 <= x < F64.infinity() }

pub spec fn is_pole(pole: Pole) -> Bool {
  material = pole.material
  0.0 < pole.length() < F64.infinity()
    and is_section(pole.butt_section)
    and is_section(pole.tip_section)
    and 0.0 < material.elastic_modulus < F64.infinity()
    and 0.0 < material.shear_modulus < F64.infinity()
    and is_amount(material.density)
    and if pole.limits is some(limits) {
      limits.compression > 0.0
        and limits.tension > 0.0
        and limits.bending > 0.0
        and limits.shear > 0.0
    }
}

spec fn is_section(section: Section) -> Bool {
  section.diameter.is_finite() and 0.0 < section.wall <= section.diameter / 2.0
}

spec fn is_on(frame: Frame, spot: Spot) -> Bool {
  spot.pole < frame.poles.size
    and -1e-6 <= spot.along / frame.poles[spot.pole].length() <= 1.0 + 1e-6
}

pub spec fn is_lashing(frame: Frame, lashing: Lashing) -> Bool {
  (first, second) = (lashing.first, lashing.second)
  is_on(frame, first)
    and is_on(frame, second)
    and first.pole != second.pole
    and (frame.point_at(first) - frame.point_at(second)).length()
      <= 2.0 * (
        frame.poles[first.pole].section_at(first.along).diameter
          + frame.poles[second.pole].section_at(second.along).diameter
      )
    and 0.0 < lashing.slip < F64.infinity()
    and is_amount(lashing.scissor)
    and is_amount(lashing.roll)
    and if lashing.limits is some(limits) { limits.force > 0.0 and limits.moment > 0.0 }
}

pub spec fn is_foot(frame: Frame, foot: Foot) -> Bool {
  is_on(frame, foot.at)
    and 0.0 < foot.stiffness < F64.infinity()
    and is_amount(foot.rocking)
    and if foot.limits is some(limits) {
      limits.push > 0.0 and limits.pull > 0.0 and limits.sideways > 0.0 and limits.moment > 0.0
    }
}

pub spec fn is_tie(frame: Frame, tie: Tie) -> Bool {
  is_on(frame, tie.at)
    and tie.toward.normalize() is not none
    and 0.0 < tie.stiffness < F64.infinity()
    and is_amount(tie.sideways)
    and if tie.limits is some(limits) {
      limits.push > 0.0 and limits.pull > 0.0 and limits.sideways > 0.0
    }
}

pub spec fn is_load(frame: Frame, load: Load) -> Bool {
  match load {
    :point(at, force) => is_on(frame, at) and force.is_finite()
    :line(pole, from, to, per_meter) => is_on(frame, Spot { pole, along: from })
      and is_on(frame, Spot { pole, along: to })
      and from < to
      and per_meter.is_finite()
    :settlement(foot, distance) => foot < frame.feet.size and distance.is_finite()
  }
}

pub spec fn is_combination(loading: Loading, combination: Combination) -> Bool {
  combination.own_weight.is_finite()
    and (if combination.movement_limit is some(limit) { limit > 0.0 })
    and every term in combination.terms {
      term.case < loading.cases.size and term.factor.is_finite()
    }
}
