// What a sheet has to say about a history, for the claims in sheet.stet and history.stet.
import ../share/spell { Spell }
import ./history { Happening, ShownEntry, ShownShare }
import ./lot { Entry, Leg, Share }
import ./lot_meaning {
  changes_a_spell_or_share, is_spell_withdrawn, latest_share, shared_spells, latest_spell, leg_in,
  moves, reports,
}
import ./sheet { ShownSpell, SinceSigned }
import ./summary { ShownLeg }

// ## Spells

pub spec fn shows_spells(entries: [Entry], spells: [ShownSpell]) -> Bool {
  spells.size == reports(entries).size and every i, shown in spells {
    shown.number == i + 1
      and shown.spell == latest_spell(entries, i + 1)
      and shown.is_withdrawn == is_spell_withdrawn(entries, i + 1)
      and shown.recorder == reports(entries)[i].author.name
  }
}

// Each spell is compared with how it stood at the latest decision, if there has been one.
pub spec fn marks_changes(entries: [Entry], spells: [ShownSpell]) -> Bool {
  match entries.find_last_where(entry => entry.event is :decided(_)) {
    none => every shown in spells { shown.since_signed is :same }
    some(at) => every i, shown in spells {
      is_fair_mark(entries[..at], entries, i + 1, shown.since_signed)
    }
  }
}

pub spec fn is_fair_mark(
  signed: [Entry],
  entries: [Entry],
  number: Int,
  mark: SinceSigned,
) -> Bool {
  (was, now) = (latest_spell(signed, number), latest_spell(entries, number))
  (was_withdrawn, is_withdrawn) =
    (is_spell_withdrawn(signed, number), is_spell_withdrawn(entries, number))
  match mark {
    :same => was == now and was_withdrawn == is_withdrawn
    :added => was is none
    :changed(shown) => was == shown and was != now and was_withdrawn == is_withdrawn
    :withdrawn(shown) => was == shown and is_withdrawn and not was_withdrawn
  }
}

// ## Shares

// Its old spells are those that it had after the `earlier` entries.
pub spec fn shows_share(earlier: [Entry], share: Share, shown: ShownShare) -> Bool {
  (shown.incident is none or shown.incident == share.incident)
    and shown.place == share.place
    and shown.reporter == share.reporter.name
    and shown.was == shared_spells(earlier, share.incident)
    and shown.now == share.spells
}

// Each share is beside how it stood at the latest decision, if there has been one. None that counts
// or was signed for is left out.
pub spec fn shows_shares(entries: [Entry], shares: [ShownShare]) -> Bool {
  signed =
    entries[..(entries.find_last_where(entry => entry.event is :decided(_)) else entries.size)]
  (every shown in shares {
    any id: Text {
      latest_share(entries, id) is some(share) and shows_share(signed, share, shown)
    }
  })
    and every id: Text {
      if latest_share(entries, id) is some(share)
          and share.spells.size + shared_spells(signed, id).size > 0 {
        any shown in shares { shows_share(signed, share, shown) }
      }
    }
}

// ## Entries

pub spec fn shows_entry(entries: [Entry], at: Int, shown: ShownEntry, reader_id: Str) -> Bool {
  entry = entries[at]
  is_since_signed =
    entries.find_last_where(it => it.event is :decided(_)) is some(last) and last < at
  shown.number == at + 1
    and shown.at == entry.at
    and shown.author == entry.author.name
    and shown.role == entry.role
    and shown.is_mine == (entry.author.id == reader_id)
    and shown.is_unsigned == (is_since_signed and changes_a_spell_or_share(entry))
    and tells(entries[..at], entry, shown.what)
    and shown.shares.size == entry.shares.size
    and every i, share in entry.shares { shows_share(entries[..at], share, shown.shares[i]) }
}

// An amendment is shown with the spell's old values, its new ones and the reason.
pub spec fn tells(earlier: [Entry], entry: Entry, what: Happening) -> Bool {
  match entry.event {
    :recorded(spell) =>
      what is :recorded(number, shown) and number == reports(earlier).size + 1 and shown == spell
    :amended(number, amendment) => latest_spell(earlier, number) is some(was) and match amendment {
      :ended(until) => what == :ended(number, Spell { ..was, until })
      :corrected(now, reason) => what == :corrected(number, was, now, reason)
      :withdrawn(reason) => what == :withdrawn(number, was, reason)
    }
    :registered(leg) => what is :registered(shown) and shows_leg(leg, shown)
    :moved(leg) => what is :moved(shown) and shows_leg(leg, shown)
    :leg_withdrawn(number, reason) => what is :leg_withdrawn(shown, why)
      and why == reason
      and moves(earlier).get(number - 1) is some(move)
      and leg_in(move) is some(leg)
      and shows_leg(leg, shown)
    :decided(decision) => what is :decided(signature)
      and signature.verdict == decision.verdict
      and signature.by == entry.author.name
      and signature.at == entry.at
      and signature.note == decision.note
      and signature.entries_seen == decision.entries_seen
    :incident_reported => what is :incident_reported
    :incident_amended(:ended(_)) => what is :incident_ended
    :incident_amended(:corrected(_, reason)) => what == :incident_corrected(reason)
    :incident_amended(:withdrawn(reason)) => what == :incident_withdrawn(reason)
  }
}

spec fn shows_leg(leg: Leg, shown: ShownLeg) -> Bool {
  shown.place == leg.place and shown.since == leg.since and shown.driver == leg.driver?.name
}
