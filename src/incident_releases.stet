// Releasing again, in one go, the lots that an incident has put back on hold.
import server/backend { Tx, User }
import ../share/allowance { obstacle_to_release }
import ./access
import ./entries
import ./lot { Decision, Note }
import ./state { State }
import ./summary { Summary }

// A history only grows, so `entry_count` says all that the summary was worked out from.
pub data HeldLot { summary: Summary, entry_count: Int }

// In order of code. It includes those that can't be released.
export query held_lots(user: User, db: State, id: Text) -> List<HeldLot> {
  access.permit(user, :decide)
  _ = access.find_incident(db, user, id)
  var held = List<HeldLot>()
  for row in db.lots.all() {
    saved = access.open(user, row.value()) else continue
    if saved.is_held_by(id) {
      held.push(HeldLot { summary: Summary(row.key(), saved), entry_count: saved.history.size })
    }
  }

  held
}

// What the lead had in front of her, which is each listed lot's `entry_count`, by its code.
pub type Readings = Map<Text, Int>

// `decided` has the listed lots that were released or rejected while she was reading.
pub data Outcome { released: List<Text> = [], stayed: List<Stay> = [], decided: List<Text> = [] }
pub data Stay { key code: Text, why: Text }

// The server finds the lots for itself, so `readings` can hold one back, but can't add one.
export mutation release(
  user: User,
  edit db: State,
  edit tx: Tx,
  id: Text,
  readings: Readings,
  note: Note,
) -> Outcome {
  access.permit(user, :decide)
  _ = access.find_incident(db, user, id)
  var outcome = Outcome {}
  for code in db.lots.keys_in(:all) {
    match release_lot(edit db, tx, user, id, code, readings.get(code), note) {
      :released => outcome.released.push(code)
      :stayed(why) => outcome.stayed.push(Stay { code, why })
      :decided => outcome.decided.push(code)
      :unconcerned => {}
    }
  }

  outcome
}

type Fate = released | stayed(why: Text) | decided | unconcerned

// `entries_seen` is none if the lot wasn't on her list.
fn release_lot(
  edit db: State,
  tx: Tx,
  user: User,
  id: Str,
  code: Str,
  entries_seen: Int?,
  note: Note,
) -> Fate {
  row = db.lots.get(code) else return :unconcerned
  found = access.open(user, row) else return :unconcerned
  is_held = found.is_held_by(id)
  if entries_seen != found.history.size and (is_held or entries_seen is not none) {
    if found.standing().is_settled() { return :decided }
    return :stayed("This lot's entries changed while you were reading, so it wasn't released.")
  }

  if not is_held { return :unconcerned }
  spells = found.counted_spells()
  if obstacle_to_release(spells, found.product.allowance, tx.now) is some(why) {
    return :stayed(why)
  }

  decision = Decision { verdict: :released, entries_seen: found.history.size, note }
  entries.append(edit db, tx, code, found, :decided(decision))
  :released
}
