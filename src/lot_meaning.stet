// What a history means, for the claims in lot.stet. The mutations and the store's rules both read
// histories through that file, so this one calls none of its code. It's never run.
import ../share/spell { Spell }
import ./lot { Decision, Entry, Event, KnownLeg, KnownSpell, Leg, Person, Share, Shares }

// ## Spells

// The entries that recorded a spell. Spells are numbered from 1, in this order.
pub spec fn reports(history: [Entry]) -> [Entry] {
  history.filter(entry => entry.event is :recorded(_))
}

// A spell is as it was last recorded or corrected, with any end that it has been given since.
pub spec fn latest_spell(history: [Entry], number: Int) -> Spell? {
  claim (result is not none) == (1 <= number <= reports(history).size)
  decreases history.size

  last = try history.last()
  earlier = history[..history.size - 1]
  match (latest_spell(earlier, number), last.event) {
    (none, :recorded(spell)) if number == reports(earlier).size + 1 => spell
    (some(_), :amended(which, :corrected(spell, _))) if which == number => spell
    (some(was), :amended(which, :ended(until))) if which == number => Spell { ..was, until }
    (was, _) => was
  }
}

pub spec fn is_spell_withdrawn(history: [Entry], number: Int) -> Bool {
  any at in 0..history.size {
    history[at].event is :amended(which, :withdrawn(_))
      and which == number
      and number <= reports(history[..at]).size
  }
}

// Who last corrected a spell that they hadn't recorded, whatever has happened to it since.
pub spec fn last_other_corrector(history: [Entry], number: Int) -> Person? {
  claim if result is not none { 1 <= number <= reports(history).size }
  decreases history.size

  last = try history.last()
  earlier = history[..history.size - 1]
  if last.event is :amended(which, :corrected(_, _))
      and which == number
      and reports(earlier).get(number - 1) is some(report)
      and report.author.id != last.author.id {
    return last.author
  }

  last_other_corrector(earlier, number)
}

pub spec fn are_spells_of(history: [Entry], spells: [KnownSpell]) -> Bool {
  spells.size == reports(history).size and every i, known in spells {
    known.number == i + 1
      and known.recorder == reports(history)[i].author
      and known.spell == latest_spell(history, i + 1)
      and known.is_withdrawn == is_spell_withdrawn(history, i + 1)
      and known.overruled_by == last_other_corrector(history, i + 1)
  }
}

pub spec fn share_in(shares: [Share], incident_id: Str) -> Share? {
  shares.last_where(share => share.incident == incident_id)
}

// A share is as the last entry that names its incident left it.
pub spec fn latest_share(history: [Entry], incident_id: Str) -> Share? {
  claim if result is some(share) { share.incident == incident_id }
  decreases history.size

  last = try history.last()
  if share_in(last.shares, incident_id) is some(share) { return share }
  latest_share(history[..history.size - 1], incident_id)
}

pub spec fn shared_spells(history: [Entry], incident_id: Str) -> [Spell] {
  latest_share(history, incident_id)?.spells else []
}

// The incidents that have given the lot a share, in the order that each first did.
pub spec fn incidents_in(history: [Entry]) -> [Text] {
  decreases history.size

  last = history.last() else return []
  with_incidents(incidents_in(history[..history.size - 1]), last.shares)
}

pub spec fn with_incidents(ids: [Text], shares: [Share]) -> [Text] {
  decreases shares.size

  last = shares.last() else return ids
  earlier = with_incidents(ids, shares[..shares.size - 1])
  if earlier.has(last.incident) { earlier } else { earlier + [last.incident] }
}

pub spec fn are_shares_of(history: [Entry], shares: Shares) -> Bool {
  every id: Text { shares.get(id) == latest_share(history, id) }
}

// Whether this spell drains the allowance.
pub spec fn counts(history: [Entry], spell: Spell) -> Bool {
  is_own_spell(history, spell) or any id: Text { shared_spells(history, id).has(spell) }
}

spec fn is_own_spell(history: [Entry], spell: Spell) -> Bool {
  any number in 1..=reports(history).size {
    latest_spell(history, number) == spell and not is_spell_withdrawn(history, number)
  }
}

pub spec fn changes_a_spell_or_share(entry: Entry) -> Bool {
  entry.event is :recorded(_) | :amended(_, _) | :incident_reported | :incident_amended(_)
    or entry.shares.size > 0
}

// A decision, or a leg that changes no share, leaves the spells as they were.
pub proof fn other_entries_leave_spells(history: [Entry], longer: [Entry]) {
  require longer.size == history.size + 1 and longer[..history.size] == history
  require not changes_a_spell_or_share(longer[history.size])
  claim every spell: Spell { counts(longer, spell) == counts(history, spell) }
}

// ## The journey

pub spec fn leg_in(entry: Entry) -> Leg? {
  if entry.event is :registered(leg) | :moved(leg) { leg } else { none }
}

// The entries that added a leg. Legs are numbered from 1, in this order.
pub spec fn moves(history: [Entry]) -> [Entry] {
  history.filter(entry => leg_in(entry) is not none)
}

pub spec fn is_leg_withdrawn(history: [Entry], number: Int) -> Bool {
  any at in 0..history.size {
    history[at].event is :leg_withdrawn(which, _)
      and which == number
      and number <= moves(history[..at]).size
  }
}

// A driver has carried a lot if an entry names them on a leg, and none has withdrawn that leg.
pub spec fn has_carried(history: [Entry], driver_id: Str) -> Bool {
  any i, entry in moves(history) {
    leg_in(entry)?.driver?.id == driver_id and not is_leg_withdrawn(history, i + 1)
  }
}

pub spec fn are_legs_of(history: [Entry], legs: [KnownLeg]) -> Bool {
  legs.size == moves(history).size and every i, known in legs {
    known.number == i + 1
      and known.leg == leg_in(moves(history)[i])
      and known.is_withdrawn == is_leg_withdrawn(history, i + 1)
  }
}

// ## Decisions

// A lot is released just when it has a release that no spell, share or decision has followed.
pub spec fn is_released(history: [Entry]) -> Bool {
  any i in 0..history.size {
    history[i].event is :decided(Decision { verdict: :released, .. })
      and every j in i + 1..history.size {
        history[j].event is :registered(_) | :moved(_) | :leg_withdrawn(_, _)
          and history[j].shares.is_empty()
      }
  }
}

// Whether the latest decision was a release.
pub spec fn was_last_released(history: [Entry]) -> Bool {
  any i in 0..history.size {
    history[i].event is :decided(Decision { verdict: :released, .. })
      and every j in i + 1..history.size { history[j].event is not :decided(_) }
  }
}

// Its latest decision was a release, and its share of this incident has changed since then.
pub spec fn is_held_by(history: [Entry], incident_id: Str) -> Bool {
  any i in 0..history.size {
    history[i].event is :decided(Decision { verdict: :released, .. })
      and (every j in i + 1..history.size { history[j].event is not :decided(_) })
      and any j in i + 1..history.size { share_in(history[j].shares, incident_id) is not none }
  }
}

// An entry that no decision has followed is about a spell, or has another incident's share.
pub spec fn has_changes_besides(history: [Entry], incident_id: Str) -> Bool {
  any i in 0..history.size {
    (every j in i..history.size { history[j].event is not :decided(_) })
      and (history[i].event is :recorded(_) | :amended(_, _)
        or any share in history[i].shares { share.incident != incident_id })
  }
}

// At every point since its latest decision, each of its spells has been as it is now, and so has
// its share of every incident but this one.
pub spec fn is_otherwise_as_signed(history: [Entry], incident_id: Str) -> Bool {
  every count in 0..history.size {
    if every j in count..history.size { history[j].event is not :decided(_) } {
      differs_only_in_share(history[..count], history, incident_id)
    }
  }
}

spec fn differs_only_in_share(was: [Entry], now: [Entry], incident_id: Str) -> Bool {
  (every number: Int {
    latest_spell(was, number) == latest_spell(now, number)
      and is_spell_withdrawn(was, number) == is_spell_withdrawn(now, number)
  })
    and every other: Text {
      if other != incident_id { shared_spells(was, other) == shared_spells(now, other) }
    }
}

pub proof fn the_rest_stays_as_signed(history: [Entry], incident_id: Str) {
  claim has_changes_besides(history, incident_id) or is_otherwise_as_signed(history, incident_id)
  decreases history.size

  if history.size > 0 {
    the_rest_stays_as_signed(history[..history.size - 1], incident_id)
  }
}

// ## The limit on entries

// Everything counts, apart from ending a spell or an incident, releasing and rejecting.
pub spec fn counts_toward_limit(event: Event) -> Bool {
  event is :registered(_)
    | :moved(_)
    | :leg_withdrawn(_, _)
    | :recorded(_)
    | :amended(_, :corrected(_, _) | :withdrawn(_))
    | :incident_reported
    | :incident_amended(:corrected(_, _) | :withdrawn(_))
}

spec fn counts_toward_limit_of(entry: Entry, author_id: Str) -> Bool {
  entry.author.id == author_id and counts_toward_limit(entry.event)
}

// An entry stops counting when it's exactly 24 hours old.
pub spec fn entries_toward_limit(history: [Entry], author_id: Str, now: Moment) -> Int {
  opaque

  history.count(entry => counts_toward_limit_of(entry, author_id) and now - entry.at < 24h)
}

// Looking back from a new entry is enough for any 24 hours that it falls in, even if the clock has
// been set back.
pub proof fn any_day_has_room(history: [Entry], author_id: Str, now: Moment, start: Moment) {
  require entries_toward_limit(history, author_id, now) < 100 and 0s <= now - start < 24h
  claim history.count(
    entry => counts_toward_limit_of(entry, author_id) and 0s <= entry.at - start < 24h
  ) < 100
}
