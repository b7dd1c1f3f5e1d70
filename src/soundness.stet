// What's true of every saved lot. `State.invariants` tests it, and `State.rules` has it proved of
// every mutation.
import ../share/spell { Spell, used_minutes }
import ../share/warm_time { Span, all_time, is_warm, minute_of, tally }
import ./lot { Decision, Entry, Event, Lot }
import ./lot_meaning { counts, is_released }

pub spec fn is_sound(saved: Lot) -> Bool {
  opaque

  are_signatures_whole(saved.history) and if is_released(saved.history) { is_fit(saved) }
}

pub spec fn are_signatures_whole(history: [Entry]) -> Bool {
  every position, entry in history {
    if entry.event is :decided(decision) { decision.entries_seen == position }
  }
}

// The lot is back in the cold, and was out of it for no more minutes than it's allowed.
pub spec fn is_fit(saved: Lot) -> Bool {
  opaque

  minutes_out(saved.history, all_time.to) <= saved.product.allowance and every spell: Spell {
    if counts(saved.history, spell) { spell.until is not none }
  }
}

// Looks at each minute before `to` in turn.
pub spec fn minutes_out(history: [Entry], to: Int) -> Int {
  decreases max(0, to - all_time.from)

  if to <= all_time.from { return 0 }
  minutes_out(history, to - 1) + Int(was_out(history, to - 1))
}

pub spec fn was_out(history: [Entry], minute: Int) -> Bool {
  any spell: Spell { counts(history, spell) and covers(spell, minute) }
}

spec fn covers(spell: Spell, minute: Int) -> Bool {
  minute == minute_of(spell.from)
    or (spell.until is some(until) and minute_of(spell.from) < minute < minute_of(until))
}

// ## Testing a lot

pub fn is_fit_to_ship(checked: Lot, now: Moment) -> Bool {
  claim result == is_fit(checked)

  spells = checked.counted_spells()
  proof counting_decides_fitness(checked, spells, now)
  spells.all(spell => spell.until is not none)
    and used_minutes(spells, now) <= checked.product.allowance
}

pub fn passes_inspection(saved: Lot) -> Bool {
  claim result == is_sound(saved)

  for position, entry in saved.history {
    if entry.event is :decided(decision) and decision.entries_seen != position { return false }
  }

  // The time makes no difference to whether a lot is fit.
  saved.standing() is not :released or is_fit_to_ship(saved, Moment.epoch())
}

// ## Lemmas

pub spec fn is_fair(was: Lot, event: Event) -> Bool {
  :decided(decision) = event else return true
  decision.entries_seen == was.history.size and (decision.verdict is :rejected or is_fit(was))
}

// Testing a lot at its release is enough, since no later entry leaves it released but unfit.
pub proof fn stays_sound(was: Lot, now: Lot) {
  require now.product == was.product and now.history.size == was.history.size + 1
  require now.history[..was.history.size] == was.history
  require is_fair(was, now.history[was.history.size].event)
  claim if was.history.is_empty() or is_sound(was) { is_sound(now) }

  if is_released(now.history) {
    lot_meaning.other_entries_leave_spells(was.history, now.history)
  }
}

pub proof fn counting_decides_fitness(checked: Lot, spells: [Spell], now: Moment) {
  require every spell: Spell { spells.has(spell) == counts(checked.history, spell) }

  spec have_ended = every spell in spells { spell.until is not none }
  claim is_fit(checked) == (have_ended and used_minutes(spells, now) <= checked.product.allowance)
  claim if have_ended {
    used_minutes(spells, now) == minutes_out(checked.history, all_time.to)
  }

  if have_ended {
    tallies_agree(checked.history, spells.map(spell => spell.span(now)), all_time.to)
  }
}

proof fn tallies_agree(history: [Entry], spans: [Span], to: Int) {
  require to <= all_time.to
  require every minute: Int { was_out(history, minute) == is_warm(spans, minute) }
  claim minutes_out(history, to) == tally(spans, all_time.from, to)
  decreases max(0, to - all_time.from)

  if to > all_time.from { tallies_agree(history, spans, to - 1) }
}
