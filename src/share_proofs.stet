// What follows for a lot's history and its release, given that it carries its shares before and
// after each change. Nothing calls these.
import ../share/spell { Degrees, Spell }
import ../share/warm_time { minute_of }
import ./incident { Incident }
import ./lot { Entry }
import ./lot_meaning { is_released, share_in, shared_spells }
import ./share_meaning {
  amended_spell, any_takes_in, are_parts_of, are_tidy, carries_share, is_news, takes_in, warms,
}

// The cause and the temperature, if the incident warms the lot in this minute.
spec fn warming(incident: Incident?, history: [Entry], minute: Int) -> (Text, Degrees?)? {
  saved = try incident
  spell = amended_spell(saved.report.spell, saved.changes)
  if warms(saved, history, minute) { (spell.cause, spell.peak) } else { none }
}

// A change leaves a lot's history as it `was`, or adds an entry. The incident is then in that entry
// just when the share has changed in its minutes, cause or temperature, and the lot isn't released.
pub proof fn a_change_is_entered_and_holds(
  was: [Entry],
  now: [Entry],
  id: Str,
  before: Incident?,
  after: Incident?,
) {
  require now == was
    or (now.size == was.size + 1 and now[..was.size] == was and is_news(was, now[was.size]))
  require carries_share(was, id, before) and carries_share(now, id, after)

  spec is_entered = now.size > was.size and share_in(now[was.size].shares, id) is not none
  claim is_entered
    == any minute: Int { warming(before, was, minute) != warming(after, now, minute) }
  claim if is_entered { not is_released(now) }

  spells_say_warming(was, id, before)
  spells_say_warming(now, id, after)
  prove is_entered == (shared_spells(was, id) != shared_spells(now, id))
  if every minute: Int { warming(before, was, minute) == warming(after, now, minute) } {
    same_minutes_same_spells(shared_spells(was, id), shared_spells(now, id))
  }
}

spec fn warming_in(spells: [Spell], minute: Int) -> (Text, Degrees?)? {
  if any_takes_in(spells, minute) { (spells[0].cause, spells[0].peak) } else { none }
}

spec fn is_share(spells: [Spell]) -> Bool {
  spells.is_empty() or (are_tidy(spells) and are_parts_of(spells[0], spells))
}

proof fn spells_say_warming(history: [Entry], id: Str, incident: Incident?) {
  require carries_share(history, id, incident)
  claim is_share(shared_spells(history, id))
  claim every minute: Int {
    warming(incident, history, minute) == warming_in(shared_spells(history, id), minute)
  }
}

proof fn same_minutes_same_spells(one: [Spell], other: [Spell]) {
  require is_share(one) and is_share(other)
  require every minute: Int { warming_in(one, minute) == warming_in(other, minute) }
  claim one == other
  decreases one.size

  if one.size > 0 { prove any_takes_in(one, minute_of(one[0].from)) }
  if other.size > 0 { prove any_takes_in(other, minute_of(other[0].from)) }
  if one.size > 0 and other.size > 0 {
    prove minute_of(one[0].from) == minute_of(other[0].from)
    if one[0].until is some(end) { prove not any_takes_in(one, minute_of(end)) }
    if other[0].until is some(end) { prove not any_takes_in(other, minute_of(end)) }
    prove one[0] == other[0]
    prove every minute: Int {
      any_takes_in(one[1..], minute) == (any_takes_in(one, minute) and not takes_in(one[0], minute))
    }

    prove every minute: Int {
      any_takes_in(other[1..], minute)
        == (any_takes_in(other, minute) and not takes_in(other[0], minute))
    }

    same_minutes_same_spells(one[1..], other[1..])
  }
}
