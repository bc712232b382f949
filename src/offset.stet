// Places in a frame, as its equations see them. A point on the map is a plain Vector, and is only
// for the caller. Far from the map's origin, its rounding is enough to upset the balance of
// moments, so every lever arm is taken between two offsets.

import ./frame { Frame, Lashing, Spot, Vector }

// A place, measured from the butt of the frame's first pole.
pub type Offset { pub readonly from_first_butt: Vector }

pub fn Offset.of_spot(frame: Frame, spot: Spot) -> Offset {
  pole = frame.poles[spot.pole]
  Offset { from_first_butt: pole.butt - frame.poles[0].butt + pole.axis() * spot.along }
}

// A lashing's springs meet halfway between its two spots.
pub fn Offset.of_lashing(frame: Frame, lashing: Lashing) -> Offset {
  (first, second) = (Offset.of_spot(frame, lashing.first), Offset.of_spot(frame, lashing.second))
  Offset { from_first_butt: first.from_first_butt.mix(second.from_first_butt, 0.5) }
}

// The lever arm that leads from this place to another.
pub fn Offset.arm_to(self, other: Offset) -> Vector { other.from_first_butt - @from_first_butt }
