// A lot's or an incident's history as it's shown, with the old values beside the new.
import ../share/roles { Role }
import ../share/spell { Spell, used_minutes }
import ../share/standing { Verdict }
import ./access { Viewer }
import ./incident { Incident }
import ./lot { Amendment, Decision, Entry, KnownLeg, KnownSpell, Lot, Share, Shares }
import ./lot_meaning { are_legs_of, are_shares_of, are_spells_of }
import ./sheet_meaning { shows_entry, tells }
import ./summary { ShownLeg }

// Entries are numbered from 1. `is_unsigned` marks a change to the spells since the last decision.
pub data ShownEntry {
  key number: Int,
  at: Moment,
  author: Text,
  role: Role,
  what: Happening,
  shares: List<ShownShare> = [],
  is_unsigned: Bool,
  is_mine: Bool,
}

pub type Happening =
  | registered(ShownLeg)
  | moved(ShownLeg)
  | leg_withdrawn(leg: ShownLeg, reason: Text)
  | recorded(number: Int, spell: Spell)
  | ended(number: Int, spell: Spell)
  | corrected(number: Int, was: Spell, now: Spell, reason: Text)
  | withdrawn(number: Int, spell: Spell, reason: Text)
  | decided(Signature)
  | incident_reported
  | incident_ended
  | incident_corrected(reason: Text)
  | incident_withdrawn(reason: Text)

// A share's old spells beside its new ones. `incident` is its id, if the viewer may open it.
pub data ShownShare {
  incident: Text?,
  place: Text,
  reporter: Text,
  was: List<Spell>,
  now: List<Spell>,
}

pub fn ShownShare.new(share: Share, earlier: Shares, viewer: Viewer) -> ShownShare {
  ShownShare {
    incident: if viewer.may_see_incident(share.reporter) { share.incident } else { none },
    place: share.place,
    reporter: share.reporter.name,
    was: lot.spells_from(earlier, share.incident),
    now: share.spells,
  }
}

// `used` is the warm time, in minutes, that the entries she saw added up to.
pub data Signature {
  verdict: Verdict,
  by: Text,
  at: Moment,
  entries_seen: Int,
  used: Int,
  note: Text,
}

// Returns the decision that's at this position in the history, if one is.
pub fn signature_at(saved: Lot, position: Size) -> Signature? {
  entry = try saved.history.get(position)
  :decided(decision) = entry.event else return none
  Signature(entry, decision, saved.as_of(position).counted_spells())
}

fn Signature.new(entry: Entry, decision: Decision, spells: [Spell]) -> Signature {
  Signature {
    verdict: decision.verdict,
    by: entry.author.name,
    at: entry.at,
    entries_seen: decision.entries_seen,
    used: used_minutes(spells, entry.at),
    note: decision.note,
  }
}

pub fn shown_entries(saved: Lot, viewer: Viewer) -> List<ShownEntry> {
  claim result.size == saved.history.size
  claim every at, entry in result { shows_entry(saved.history, at, entry, viewer.id) }

  signed_up_to = saved.last_decision_at() else saved.history.size
  var shown = List<ShownEntry>(), spells = List<KnownSpell>(), legs = List<KnownLeg>()
  var shares = Shares()
  for position, entry in saved.history {
    invariant shown.size == position and are_spells_of(saved.history[..position], spells)
    invariant are_legs_of(saved.history[..position], legs)
    invariant are_shares_of(saved.history[..position], shares)

    shown.push(ShownEntry {
      number: position + 1,
      at: entry.at,
      author: entry.author.name,
      role: entry.role,
      what: describe(saved, position, spells, legs, shares),
      shares: entry.shares.map(share => ShownShare(share, shares, viewer)),
      is_unsigned: position > signed_up_to and entry.changes_a_spell_or_share(),
      is_mine: entry.author.id == viewer.id,
    })

    lot.apply_to_spells(edit spells, entry)
    lot.apply_to_legs(edit legs, entry)
    lot.apply_to_shares(edit shares, entry)
  }

  shown
}

// `spells`, `legs` and `shares` are as they stood just before this entry.
fn describe(
  saved: Lot,
  position: Size,
  spells: [KnownSpell],
  legs: [KnownLeg],
  shares: Shares,
) -> Happening {
  proved require position < saved.history.size and are_spells_of(saved.history[..position], spells)
  proved require are_legs_of(saved.history[..position], legs)
  claim tells(saved.history[..position], saved.history[position], result)

  entry = saved.history[position]
  match entry.event {
    :registered(leg) => :registered(ShownLeg(KnownLeg { number: legs.size + 1, leg }))
    :moved(leg) => :moved(ShownLeg(KnownLeg { number: legs.size + 1, leg }))
    :leg_withdrawn(number, reason) => :leg_withdrawn(ShownLeg(legs[number - 1]), reason)
    :recorded(spell) => :recorded(spells.size + 1, spell)
    :amended(number, amendment) => describe_amendment(number, spells[number - 1].spell, amendment)
    :decided(decision) => :decided(Signature(entry, decision, lot.counted(spells, shares.values())))
    :incident_reported => :incident_reported
    :incident_amended(:ended(_)) => :incident_ended
    :incident_amended(:corrected(_, reason)) => :incident_corrected(reason)
    :incident_amended(:withdrawn(reason)) => :incident_withdrawn(reason)
  }
}

fn describe_amendment(number: Int, was: Spell, amendment: Amendment) -> Happening {
  match amendment {
    :ended(until) => :ended(number, Spell { ..was, until })
    :corrected(now, reason) => :corrected(number, was, now, reason)
    :withdrawn(reason) => :withdrawn(number, was, reason)
  }
}

// An incident's history is told as that of its one spell.
pub fn of_incident(saved: Incident, reader_id: Str) -> List<ShownEntry> {
  var known = saved.as_reported()
  var shown: List<ShownEntry> = [
    ShownEntry {
      number: 1,
      at: saved.report.at,
      author: known.recorder.name,
      role: saved.report.role,
      what: :recorded(known.number, known.spell),
      is_unsigned: false,
      is_mine: known.recorder.id == reader_id,
    },
  ]

  for change in saved.changes {
    shown.push(ShownEntry {
      number: shown.size + 1,
      at: change.at,
      author: change.author.name,
      role: change.role,
      what: describe_amendment(known.number, known.spell, change.amendment),
      is_unsigned: false,
      is_mine: change.author.id == reader_id,
    })

    known.amend(change.amendment, change.author)
  }

  shown
}
