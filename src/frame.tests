import ./samples { pole_between, v }

test "a section has a tube's area and inertia" {
  tube = Section { diameter: 0.1, wall: 0.01 }
  expect tube.area().is_near(pi / 4.0 * (0.1.powi(2) - 0.08.powi(2)), 1e-15)
  expect tube.inertia().is_near(pi / 64.0 * (0.1.powi(4) - 0.08.powi(4)), 1e-18)
}

test "a pole tapers evenly" {
  tip_section = Section { diameter: 0.04, wall: 0.004 }
  pole = Pole { ..pole_between(v(1, 0, 0), v(1, 3, 4)), tip_section }
  expect (pole.point_at(2.5) - v(1, 1.5, 2)).length() < 1e-12
  expect pole.section_at(2.5).diameter.is_near(0.06, 1e-15)
  expect pole.section_at(2.5).wall.is_near(0.006, 1e-15)
}
