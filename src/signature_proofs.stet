// Proofs that compare what the sheet's queries say at two times. Nothing calls them. `then` and
// `later` are the store at those times, and the store's rules say how a lot can grow in between.
import server/backend { User }
import ../share/spell { used_minutes }
import ./access
import ./history
import ./lot { Lot }
import ./sheet { Sheet }
import ./state { State }

// If the entry after those that she read is a decision, it opens onto what she saw, for any reader.
pub fn opens_onto_what_she_saw(
  then: State,
  later: State,
  lead: User,
  reader: User,
  code: Text,
) -> ProofOnly<Bool> {
  claim succeeds and result

  was = access.find_lot(then, lead, code) catch _ { return proof_only(true) }
  now = access.find_lot(later, reader, code) catch _ { return proof_only(true) }
  count = was.history.size
  next = now.history.get(count) else return proof_only(true)
  :decided(decision) = next.event else return proof_only(true)
  if now.as_of(count) != was { return proof_only(true) }

  saw = sheet.current(lead, then, code)
  signed = sheet.as_signed(reader, later, code, count + 1)
  decided = now.as_of(count + 1)
  prove decided.history[..count] == was.history and decided.history[count] == next
  prove decided.last_decision_at() == count
  prove decided.as_of(count) == was
  proof decisions_change_nothing(was, decided)
  prove decided.counted_spells() == was.counted_spells()
  prove decided.journey() == was.journey()
  prove have_same_spells(saw, signed)
  prove signed.summary.spells == saw.summary.spells
  prove signed.summary.journey == saw.summary.journey
  prove signed.signature?.by == next.author.name
  prove signed.signature?.used == used_minutes(saw.summary.spells, next.at)
  proof_only(
    have_same_spells(saw, signed)
      and signed.summary.spells == saw.summary.spells
      and signed.summary.product == saw.summary.product
      and signed.summary.journey == saw.summary.journey
      and signed.entries.size == saw.entries.size + 1
      and signed.signature is some(signature)
      and signature.verdict == decision.verdict
      and signature.by == next.author.name
      and signature.at == next.at
      and signature.used == used_minutes(saw.summary.spells, next.at)
  )
}

spec fn have_same_spells(saw: Sheet, signed: Sheet) -> Bool {
  signed.spells.size == saw.spells.size and every i, shown in signed.spells {
    shown.spell == saw.spells[i].spell
      and shown.is_withdrawn == saw.spells[i].is_withdrawn
      and shown.recorder == saw.spells[i].recorder
      and shown.since_signed is :same
  }
}

// No part of a signature's sheet depends on what has been entered since.
pub fn ignores_later_entries(
  then: State,
  later: State,
  reader: User,
  code: Text,
  entry_number: Size,
) -> Bool {
  claim succeeds and result

  was = access.find_lot(then, reader, code) catch _ { return true }
  now = access.find_lot(later, reader, code) catch _ { return true }
  if now.as_of(was.history.size) != was { return true }

  first = sheet.as_signed(reader, then, code, entry_number) catch _ { return true }
  prove now.as_of(entry_number) == was.as_of(entry_number)
  prove history.signature_at(now, entry_number - 1) is not none
  sheet.as_signed(reader, later, code, entry_number) == first
}

proof fn decisions_change_nothing(was: Lot, now: Lot) {
  require now.history.size == was.history.size + 1
    and now.history[..was.history.size] == was.history
  require now.history[was.history.size].event is :decided(_)
  claim now.spells() == was.spells()
  claim now.legs() == was.legs()
  claim now.shares().values() == was.shares().values()
  claim now.counted_spells() == was.counted_spells()
}
