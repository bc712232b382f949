// Finds the feet that are reported for a combination. That's a search from every foot planted, and
// then a trial of whether the feet that it left sliding could have their grip back.

import ./contact { Contact, LiftOff, anchors_hold, names_its_swing, remaining, wrong_feet }
import ./ill_conditioned { IllConditioned }
import ./loads { MeshLoads }
import ./looseness
import ./model { Model }
import ./search { OutOfRounds, Stance, is_solved_on_its_feet, search_from }
import ./structure { Structure }

// If a foot slides, the frame isn't found to rest with the same feet down and all of them planted.
pub spec fn slides_only_if_it_must(model: Model, contacts: [Contact], loads: MeshLoads) -> Bool {
  not contacts.has(:sliding) or replanted(model, contacts, loads) is none
}

pub fn reported_stance(model: Model, loads: MeshLoads) -> Stance {
  claim if succeeds {
    is_solved_on_its_feet(result, model, [])
      and slides_only_if_it_must(model, result.contacts, loads)
  }

  claim if fails LiftOff(told) {
    names_its_swing(told, model) and slides_only_if_it_must(model, told.contacts, loads)
  }

  // The search takes the grip from any foot that lifts often, though other feet may be the cause.
  found = search_from_planted(model, loads) catch LiftOff(told) {
    if not told.contacts.has(:sliding) { fail told }
    return replanted(model, told.contacts, loads) else fail told
  }

  if not found.contacts.has(:sliding) { return found }
  replanted(model, found.contacts, loads) else found
}

// Begins with every foot planted, and begins again at a steady pace if a quick one doesn't end.
fn search_from_planted(model: Model, loads: MeshLoads) -> Stance {
  claim if succeeds { is_solved_on_its_feet(result, model, []) }
  claim if fails LiftOff(told) { names_its_swing(told, model) }

  planted = List.filled(model.frame.feet.size, Contact.planted)
  search_from(model, planted, [], loads, :quick) catch OutOfRounds(_) {
    search_from(model, planted, [], loads, :steady)
  }
}

// Plants every foot that isn't lifted. Returns none if the frame doesn't rest so, or can't be
// solved.
fn replanted(model: Model, given: [Contact], loads: MeshLoads) -> Stance? {
  claim if anchors_hold(model.frame, given) and result is some(stance) {
    is_solved_on_its_feet(stance, model, []) and not stance.contacts.has(:sliding)
  }

  contacts = given.map(contact => if contact is :sliding { Contact.planted } else { contact })
  left = remaining(model, contacts)
  {
    if looseness.find(model.frame, left.all()) is not none { return none }
    structure = Frozen.of(Structure(model.frame, model.mesh, left, []))
    motion = structure.solve(loads)
    if not wrong_feet(model.frame, contacts, loads, motion).is_empty() { return none }
    Stance { contacts, structure, motion }
  } catch IllConditioned(_) {
    none
  }
}
