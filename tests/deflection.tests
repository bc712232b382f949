// Frames whose deflections and forces can be checked by hand.

import /bamboo { solve }
import /src/frame { Frame, Lashing, Load, Pole, Section, Tie, Vector }
import /src/response { Response }
import /src/samples { at, cantilever, ea, ei, fixed, gj, is_close, only, pinned, pole_between }
import /src/samples { portal, tie, v }

fn response_to(frame: Frame, load: Load) -> Response {
  solve(frame, only([load])).outcomes[0].response
}

fn deflection(response: Response, pole: Size, along: F64) -> Vector {
  station = response.poles[pole].stations.first_where(each => each.along.is_near(along, 1e-9))
  station?.deflection else panic("there's no station at {along}")
}

test "a cantilever bends by PL³/3EI and shortens by PL/EA" {
  response = response_to(cantilever(v(0, 0, 2)), :point(at(0, 2), v(100, 0, -1000)))
  expect is_close(deflection(response, 0, 2).x, 100.0 * 8.0 / (3.0 * ei))
  expect is_close(deflection(response, 0, 2).z, -1000.0 * 2.0 / ea, 1e-5)
  expect is_close(response.feet[0].force.z, 1000.0) and is_close(response.feet[0].moment.y, -200.0)

  for segment in response.poles[0].segments {
    expect is_close(segment.start.axial, -1000.0) and is_close(segment.end.axial, -1000.0)
    expect is_close(segment.start.shear.x, 100.0) and is_close(segment.end.shear.x, 100.0)
    expect segment.start.bending.y.is_near(100.0 * (2.0 - segment.from), 1e-6)
    expect segment.end.bending.y.is_near(100.0 * (2.0 - segment.to), 1e-6)
  }
}

test "a propped cantilever under an even load rests 3wL/8 on its prop" {
  frame = Frame { ..cantilever(v(4, 0, 0)), feet: [fixed(at(0, 0)), pinned(at(0, 4))] }
  response = response_to(frame, :line(0, 0.0, 4.0, v(0, 0, -500)))
  expect is_close(response.feet[1].force.z, 3.0 * 500.0 * 4.0 / 8.0)
  expect is_close(response.poles[0].segments[0].start.bending.y, 500.0 * 16.0 / 8.0)
  expect is_close(deflection(response, 0, 2).z, -500.0 * 256.0 / (192.0 * ei))
}

test "a cone that tapers to half its size bends by 2PL³/3EI of its butt" {
  tip_section = Section { diameter: 0.04, wall: 0.004 }
  pole = Pole { ..pole_between(v(0, 0, 0), v(0, 0, 3)), tip_section }
  frame = Frame { ..cantilever(v(0, 0, 3)), poles: [pole] }
  response = response_to(frame, :point(at(0, 3), v(0, 10, 0)))
  expect is_close(deflection(response, 0, 3).y, 2.0 * 10.0 * 27.0 / (3.0 * ei), 1e-4)
}

test "an arm beside a post adds up its bending, the post's twist and the lashing's give" {
  lashing = Lashing { first: at(0, 2), second: at(1, 0), slip: 1e5, scissor: 300.0, roll: 800.0 }
  var frame = Frame { ..cantilever(v(0, 0, 2)), lashings: [lashing] }
  frame.poles.push(pole_between(v(0, 0.08, 2), v(1.5, 0.08, 2)))

  pushed = response_to(frame, :point(at(1, 1.5), v(0, 10, 0)))
  bending = (1.5.powi(3) + 2.0.powi(3)) / (3.0 * ei)
  give = 1.0 / 1e5 + 1.5 * 1.5 / 800.0
  expect is_close(deflection(pushed, 1, 1.5).y, 10.0 * (bending + 1.5 * 1.5 * 2.0 / gj + give))
  expect is_close(pushed.poles[0].segments[0].start.torque, 15.0)
  expect is_close(pushed.lashings[0].force.y, 10.0) and is_close(pushed.lashings[0].moment.z, 15.0)

  // A weight scissors the lashing, and also acts 80 mm to the side of the post.
  hung = response_to(frame, :point(at(1, 1.5), v(0, 0, -10)))
  poles = 1.5.powi(3) / (3.0 * ei) + (1.5 * 1.5 + 0.08 * 0.08) * 2.0 / ei + 2.0 / ea
  lashing_give = 1.0 / 1e5 + 1.5 * 1.5 / 300.0 + 0.04 * 0.04 / 800.0
  expect is_close(deflection(hung, 1, 1.5).z, -10.0 * (poles + lashing_give))
}

test "a portal sways as its posts, its beam and its corners give" {
  response = response_to(portal(500.0), :point(at(2, 2), v(10, 0, 0)))
  give = 27.0 / (6.0 * ei) + 9.0 * 4.0 / (12.0 * ei) + 9.0 / (2.0 * 500.0)
  expect is_close(deflection(response, 2, 2).x, 10.0 * give, 1e-4)
  expect is_close(response.feet[1].force.z, 10.0 * 3.0 / 4.0)
}

test "a tie shares a load by its stiffness, and without it the foot takes all" {
  as_stiff_as_the_post = Tie { ..tie(at(0, 2), v(0, -5, 0)), stiffness: 3.0 * ei / 8.0 }
  var frame = Frame { ..cantilever(v(0, 0, 2)), ties: [as_stiff_as_the_post] }
  wind: Load = :point(at(0, 2), v(0, 60, 0))
  tied = response_to(frame, wind)
  expect is_close(tied.ties[0].force.y, -30.0) and is_close(tied.feet[0].force.y, -30.0)

  frame.ties.clear()
  expect is_close(response_to(frame, wind).feet[0].force.y, -60.0)
}

test "a frame that's loose, flawed or beyond floats gets no report" {
  expect solve(portal(0.0), only([])) fails :loose(_)
  expect solve(portal(-1.0), only([])) fails :invalid(_)
  expect solve(portal(1e-30), only([:point(at(2, 2), v(10, 0, 0))])) fails :ill_conditioned
}
