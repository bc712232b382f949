import ./connectors { Connectors }
import ./frame { Lashing }
import ./samples { at, cantilever, joint, pinned, pole_between, portal, tie, v }

fn looseness_of(frame: Frame) -> Looseness? { find(frame, Connectors(frame).all()) }

fn loose_poles(frame: Frame) -> List<Size> {
  looseness = looseness_of(frame) else return []
  looseness.poles.map(each => each.pole)
}

// The hinged portal, with a diagonal that's pole 3.
fn braced_portal() -> Frame {
  var frame = portal(0.0)
  frame.poles.push(pole_between(v(0, 0, 0), v(4, 0, 3)))
  frame.lashings.extend([joint(at(0, 0), at(3, 0), 0.0), joint(at(1, 3), at(3, 5), 0.0)])
  frame
}

test "a hinged portal sways, with its beam level" {
  looseness = looseness_of(portal(0.0)) else panic("it's loose")
  expect looseness.hinges == [0, 1]

  [left, right, beam] = looseness.poles else panic("all three poles move")
  sway = v(left.tip_move.x.sign(), 0, 0)
  for move in [left.tip_move, right.tip_move, beam.butt_move, beam.tip_move] {
    expect (move - sway).length() < 1e-9
  }

  expect left.butt_move.length() < 1e-9 and right.butt_move.length() < 1e-9
}

test "a diagonal holds a hinged portal, and so does any stiffness at all in its corners" {
  expect looseness_of(braced_portal()) is none
  expect looseness_of(portal(each(1e-9, 100.0, 1e15))) is none
}

test "without ties, a braced portal falls out of its plane in one piece" {
  looseness = looseness_of(Frame { ..braced_portal(), ties: [] }) else panic("it's loose")
  expect looseness.poles.size == 4 and looseness.hinges.is_empty()
  expect looseness.poles[2].tip_move.y.abs().is_near(1.0, 1e-9)
}

test "every loose pole is named, and no sound one" {
  var frame = braced_portal()
  frame.poles.push(pole_between(v(2, 0, 3), v(2, 0, 2)))
  frame.lashings.push(joint(at(2, 2), at(4, 0), 0.0))
  frame.poles.push(pole_between(v(9, 9, 0), v(9, 9, 2)))
  expect loose_poles(frame) == [4, 5]
}

test "a pole that can only spin is loose" {
  var frame = Frame { ..cantilever(v(0, 0, 3)), feet: [pinned(at(0, 0)), pinned(at(0, 3))] }
  looseness = looseness_of(frame) else panic("it's loose")
  expect looseness.poles[0].tip_move.length() < 1e-9 and looseness.poles[0].spin.abs() > 1.0
}

test "a tie in line with a post doesn't hold a hinged portal, even if its direction was rounded" {
  var frame = portal(0.0)
  frame.ties.push(tie(at(0, 3), v(each(0.0, 1e-7), 0, 1)))
  expect loose_poles(frame) == [0, 1, 2]

  frame.ties[2].toward = v(0.01, 0, 1)
  expect looseness_of(frame) is none
}

test "a mast of 60 lapped poles is sound, and one hinge frees just what's above it" {
  var frame = cantilever(v(0, 0, 5))
  for i in 1..60 {
    frame.poles.push(pole_between(v(0, 0, 4.0 * F64(i)), v(0, 0, 4.0 * F64(i) + 5.0)))
    frame.lashings.push(joint(at(i - 1, 4.5), at(i, 0.5), 10.0))
  }

  expect looseness_of(frame) is none

  frame.lashings[56] = Lashing { ..frame.lashings[56], scissor: 0.0 }
  expect loose_poles(frame) == [57, 58, 59]
}
