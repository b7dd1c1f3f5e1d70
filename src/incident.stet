// An incident is a warm spell for a place. Like a lot, it only ever grows by an entry at its end.
import ../share/roles { Role }
import ../share/spell { Spell }
import ./lot { Amendment, KnownSpell, Person, Place }
import ./share_meaning { is_known_as }

pub data Incident {
  place: Place,
  report: Report,
  changes: List<Change> = [],
  is_sample: Bool = false,
}

// Each author's name and role are kept as they were then.
pub data Report { at: Moment, author: Person, role: Role, spell: Spell }
pub data Change { at: Moment, author: Person, role: Role, amendment: Amendment }

pub fn Incident.as_reported(self) -> KnownSpell {
  KnownSpell { number: 1, spell: @report.spell, recorder: @report.author }
}

// The incident's spell, as it was last amended.
pub fn Incident.known(self) -> KnownSpell {
  claim is_known_as(result, @report, @changes)

  var known = @as_reported()
  for done, change in @changes {
    invariant is_known_as(known, @report, @changes[..done])

    known.amend(change.amendment, change.author)
  }

  known
}

// If a driver reported it, it covers only the legs that name them.
pub fn Incident.driver(self) -> Person? {
  if @report.role is :driver { @report.author } else { none }
}
