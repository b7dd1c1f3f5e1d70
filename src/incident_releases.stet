// Releasing again, in one go, the lots that an incident has put back on hold.
import server/backend { Tx, User }
import ../share/roles { Role }
import ../share/staying { why_it_stays }
import ../share/warning { Warnings }
import ./access
import ./entries
import ./lot { Decision, Lot, Note }
import ./lot_meaning {
  has_changes_besides, is_held_by, is_otherwise_as_signed, is_released, was_last_released,
}
import ./share_meaning { carries_shares }
import ./soundness { is_fit }
import ./state { Lots, State }
import ./summary { ShownLeg, Summary }
import ./warning_meaning { has_uncounted_minutes, is_within_goods }
import ./warnings { Lookout }

// A history only grows, so `entry_count` says all that her figures were worked out from.
pub data HeldLot {
  summary: Summary,
  warnings: Warnings,
  entry_count: Int,

  // What has happened since its release, apart from this incident.
  has_other_changes: Bool,
  leg_changes: List<LegChange>,
}

pub data LegChange { author: Text, leg: ShownLeg, is_withdrawal: Bool }

// In order of code. It includes those that can't be released.
export query held_lots(user: User, db: State, id: Text) -> List<HeldLot> {
  access.permit(user, :decide)
  _ = access.find_incident(db, user, id)
  lookout = Lookout(db, user)
  var held = List<HeldLot>()
  for row in db.lots.all() {
    saved = access.open(user, row.value()) else continue
    if saved.is_held_by(id) {
      held.push(HeldLot {
        summary: Summary(row.key(), saved),
        warnings: lookout.warnings(saved),
        entry_count: saved.history.size,
        has_other_changes: saved.has_changes_besides(id),
        leg_changes: leg_changes(saved),
      })
    }
  }

  held
}

// Each leg that has been added or withdrawn since the lot's release, in the order of those entries.
fn leg_changes(held: Lot) -> List<LegChange> {
  signed = held.as_last_signed() else panic("a held lot has been released")
  var legs = signed.legs(), changes = List<LegChange>()
  for entry in held.history[signed.history.size..] {
    if not entry.event.is_about_a_leg() { continue }
    lot.apply_to_legs(edit legs, entry)
    number = if entry.event is :leg_withdrawn(withdrawn, _) { withdrawn } else { legs.size }
    known = legs[number - 1]
    changes.push(LegChange {
      author: entry.author.name,
      leg: ShownLeg(known),
      is_withdrawal: known.is_withdrawn,
    })
  }

  changes
}

// What the lead had in front of her, which is each listed lot's `entry_count`, by its code.
pub type Readings = Map<Text, Int>

// `decided` has the listed lots that were released or rejected while she was reading.
pub data Outcome { released: List<Text> = [], stayed: List<Stay> = [], decided: List<Text> = [] }
pub data Stay { key code: Text, why: Text }

// The server finds the lots for itself, so the request can hold one back, but can't add one.
// `staying` has those that the dialog listed as staying on hold. A warning can go without an entry,
// so `readings` alone wouldn't keep them back.
export mutation release(
  user: User,
  edit db: State,
  edit tx: Tx,
  id: Text,
  readings: Readings,
  note: Note,
  staying: List<Text> = [],
) -> Outcome {
  claim succeeds == (user.role == Role.lead.rank() and (old db).incidents.row(id) is not none)
  claim identical(db.incidents, (old db).incidents)

  // Just the lots that are due are released, and she's told of just those.
  claim if succeeds {
    every code: Text {
      is_dealt_with(old db, db.lots, tx, Request { id, readings, note, staying }, code)
        and result.released.has(code)
          == is_due(old db, Request { id, readings, note, staying }, code)
    }
  }

  // Whatever is sent, it never ships a lot that's spoiled, rejected or yet to be looked at.
  claim every code: Text {
    if not identical(db.lots.row(code), (old db).lots.row(code)) {
      state.lot_at((old db).lots, code) is some(was)
        and is_fit(was)
        and was_last_released(was.history)
        and not is_released(was.history)
    }
  }

  // She never signs for a spell, or for another incident's share, that she hasn't signed for
  // before.
  claim every code: Text {
    if not identical(db.lots.row(code), (old db).lots.row(code)) {
      state.lot_at((old db).lots, code) is some(was) and is_otherwise_as_signed(was.history, id)
    }
  } by {
    if state.lot_at((old db).lots, code) is some(was) {
      lot_meaning.the_rest_stays_as_signed(was.history, id)
    }
  }

  // Nor does it ship a lot that was warmer for longer than its figures say, or than its goods
  // allow.
  claim every code: Text {
    if not identical(db.lots.row(code), (old db).lots.row(code)) {
      state.lot_at((old db).lots, code) is some(was)
        and not has_uncounted_minutes(db.incidents, was.history)
        and is_within_goods(db.goods, was)
    }
  }

  access.permit(user, :decide)
  _ = access.find_incident(db, user, id)
  (request, lookout) = (Request { id, readings, note, staying }, Lookout(db, user))
  var outcome = Outcome {}
  codes = db.lots.keys_in(:all)
  for done, code in codes {
    invariant every other: Text {
      if codes[..done].has(other) {
        is_dealt_with(old db, db.lots, tx, request, other)
          and outcome.released.has(other) == is_due(old db, request, other)
      } else {
        identical(db.lots.row(other), (old db).lots.row(other)) and not outcome.released.has(other)
      }
    }

    match release_lot(edit db, tx, user, lookout, request, code) {
      :released => outcome.released.push(code)
      :stayed(why) => outcome.stayed.push(Stay { code, why })
      :decided => outcome.decided.push(code)
      :unconcerned => {}
    }
  }

  outcome
}

data Request { id: Text, readings: Readings, note: Note, staying: List<Text> }

type Fate = released | stayed(why: Text) | decided | unconcerned

fn release_lot(
  edit db: State,
  tx: Tx,
  user: User,
  lookout: Lookout,
  request: Request,
  code: Str,
) -> Fate {
  proved require user.role == Role.lead.rank()
    and lookout.watches(db.incidents)
    and lookout.knows(db.goods)
  claim db.lots.differs_only_at((old db).lots, code)
  claim is_dealt_with(old db, db.lots, tx, request, code)
  claim succeeds and (result is :released) == is_due(old db, request, code)

  row = db.lots.get(code) else return :unconcerned
  found = access.open(user, row) else return :unconcerned

  // `entries_seen` is none if the lot wasn't on her list.
  (is_held, entries_seen) = (found.is_held_by(request.id), request.readings.get(code))
  if entries_seen != found.history.size and (is_held or entries_seen is not none) {
    if found.standing().is_settled() { return :decided }
    return :stayed("This lot's entries changed while you were reading, so it wasn't released.")
  }

  if not is_held { return :unconcerned }
  if reason_to_stay(db, lookout, found, request.id, tx.now) is some(why) { return :stayed(why) }
  if request.staying.has(code) {
    return :stayed("It was listed as staying on hold, so you didn't sign for it.")
  }

  decision = Decision { verdict: :released, entries_seen: found.history.size, note: request.note }
  entries.append_at(edit db, tx, code, found, :decided(decision))
  :released
}

fn reason_to_stay(db: State, lookout: Lookout, held: Lot, id: Str, now: Moment) -> Text? {
  proved require lookout.watches(db.incidents) and lookout.knows(db.goods)
  claim (result is none) == is_clear(db, held, id)

  (spells, found) = (held.counted_spells(), lookout.warnings(held))
  proof soundness.counting_decides_fitness(held, spells, now)
  proof warning_meaning.counting_finds_them(
    db.incidents,
    held.history,
    found.exposed(),
    spells,
    now,
  )
  why_it_stays(spells, held.product.allowance, held.has_changes_besides(id), found, now)
}

// It's fit to ship, and has nothing for her to look at but this incident.
spec fn is_clear(db: State, held: Lot, id: Str) -> Bool {
  is_fit(held)
    and not has_changes_besides(held.history, id)
    and not has_uncounted_minutes(db.incidents, held.history)
    and is_within_goods(db.goods, held)
}

// The incident holds the lot, it's clear, and she has signed for it as it is now.
spec fn is_due(before: State, request: Request, code: Str) -> Bool {
  state.lot_at(before.lots, code) is some(was)
    and is_held_by(was.history, request.id)
    and is_clear(before, was, request.id)
    and request.readings.get(code) == was.history.size
    and not request.staying.has(code)
}

// A lot that's due has gained her release, and keeps its shares. Any other is untouched.
spec fn is_dealt_with(before: State, lots: Lots, tx: Tx, request: Request, code: Str) -> Bool {
  if not is_due(before, request, code) { return identical(lots.row(code), before.lots.row(code)) }

  (some(was), some(now)) =
    (state.lot_at(before.lots, code), state.lot_at(lots, code)) else return false
  decision = Decision { verdict: :released, entries_seen: was.history.size, note: request.note }
  entries.has_entry(was, now, before.names.row(tx.user_id) else "", tx, :decided(decision))
    and if carries_shares(was.history, before.incidents) {
      carries_shares(now.history, before.incidents)
    }
}
