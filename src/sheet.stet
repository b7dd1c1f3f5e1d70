// All that's shown when someone opens a lot.
import calls
import server/backend { User }
import ../share/lot_code
import ../share/spell { Spell }
import ../share/warning { Warnings }
import ./access
import ./history { ShownEntry, ShownShare, Signature }
import ./lot { KnownSpell, Lot }
import ./sheet_meaning { marks_changes, shows_entry, shows_shares, shows_spells }
import ./state { State }
import ./summary { Summary }
import ./warnings { Lookout }

// `signature` is the latest decision. Each share is beside what was signed then, if anything was.
pub data Sheet {
  summary: Summary,
  warnings: Warnings,
  spells: List<ShownSpell>,
  shares: List<ShownShare>,
  entries: List<ShownEntry>,
  signature: Signature?,
}

pub data ShownSpell {
  key number: Int,
  spell: Spell,
  recorder: Text,
  is_withdrawn: Bool,
  since_signed: SinceSigned,
  may_amend: Bool,

  // If someone else has corrected a driver's spell, the driver is told who, and can only end it.
  overruled_by: Text?,
}

// How a spell differs from what the lead saw at the latest decision.
pub type SinceSigned = same | added | changed(was: Spell) | withdrawn(was: Spell)

export query current(user: User, db: State, code: Text) -> Sheet {
  claim if succeeds { result.summary.code == code.upper_ascii() }
  claim if succeeds and access.role_of(user) is :driver { result.warnings == Warnings {} }

  found = access.find_lot(db, user, code)
  sheet_for(user, code, found, Lookout(db, user).warnings(found))
}

// The lot just as it was when the decision in this entry was signed, whatever has happened since.
export query as_signed(user: User, db: State, code: Text, entry_number: Size) -> Sheet {
  claim if succeeds { result.summary.code == code.upper_ascii() }

  found = access.find_lot(db, user, code)
  if entry_number == 0 or history.signature_at(found, entry_number - 1) is none {
    fail calls.not_found("That entry isn't a release or a rejection.")
  }

  // Warnings are about today, so a signature has none.
  var signed = sheet_for(user, code, found.as_of(entry_number), Warnings {})
  for edit shown in signed.spells { shown.may_amend = false }
  signed
}

fn sheet_for(user: User, code: Str, saved: Lot, take warnings: Warnings) -> Sheet {
  claim result.warnings == old warnings
  claim shows_spells(saved.history, result.spells) and marks_changes(saved.history, result.spells)
  claim shows_shares(saved.history, result.shares)
  claim result.entries.size == saved.history.size
  claim every at, entry in result.entries { shows_entry(saved.history, at, entry, user.id) }

  signed_spells = saved.as_last_signed()?.spells()
  Sheet {
    summary: Summary(lot_code.as_saved(code), saved),
    warnings,
    spells: saved.spells().map(known => ShownSpell {
      number: known.number,
      spell: known.spell,
      recorder: known.recorder.name,
      is_withdrawn: known.is_withdrawn,
      since_signed: if signed_spells is some(signed) { compare(known, signed) } else { :same },
      may_amend: not known.is_withdrawn and access.may_amend(user, known),
      overruled_by: access.overruled_by(user, known)?.name,
    }),
    shares: shown_shares(saved, access.viewer(user)),
    entries: history.shown_entries(saved, access.viewer(user)),
    signature: if saved.last_decision_at() is some(at) {
      history.signature_at(saved, at)
    } else {
      none
    },
  }
}

// A share that has gone is left out, unless it was signed for.
fn shown_shares(saved: Lot, viewer: access.Viewer) -> List<ShownShare> {
  claim shows_shares(saved.history, result)

  carried = saved.shares()
  signed = saved.as_last_signed()?.shares() else copy carried
  shown = carried.values().map(share => ShownShare(share, signed, viewer))
  shown.filter(share => not share.now.is_empty() or not share.was.is_empty())
}

fn compare(known: KnownSpell, signed: [KnownSpell]) -> SinceSigned {
  was = signed.get(known.number - 1) else return :added
  if known.is_withdrawn and not was.is_withdrawn { return :withdrawn(was.spell) }
  if known.spell == was.spell { :same } else { :changed(was.spell) }
}
