// Sees the forces in a response from the side of the poles that they act on.

import ./frame { Frame, Spot, Vector, zero }
import ./offset { Offset }
import ./response { Action, Response }

// What a connector does to one pole. `arm` leads from the pole's spot to the action's point.
pub data PoleAction { spot: Spot, arm: Vector, action: Action }

// Returns what each foot, tie and lashing does to each pole that it holds.
pub fn connector_actions(frame: Frame, response: Response) -> List<PoleAction> {
  var actions = List<PoleAction>()
  for i, foot in frame.feet {
    actions.push(PoleAction { spot: foot.at, arm: zero, action: response.feet[i] })
  }

  for i, tie in frame.ties {
    actions.push(PoleAction { spot: tie.at, arm: zero, action: response.ties[i] })
  }

  for i, lashing in frame.lashings {
    on_first = response.lashings[i]
    on_second = Action { ..on_first, force: -on_first.force, moment: -on_first.moment }
    for (spot, action) in [(lashing.first, on_first), (lashing.second, on_second)] {
      actions.push(PoleAction {
        spot,
        arm: Offset.of_spot(frame, spot).arm_to(Offset.of_lashing(frame, lashing)),
        action,
      })
    }
  }

  actions
}
