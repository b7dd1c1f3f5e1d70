// What Back in cold, Correct and Withdraw act on: a lot's own spell, or an incident.
import ../../share/spell { Kind, Spell }
import ../../src/incident_sheet { ShownIncident }
import ../../src/sheet { Sheet, ShownSpell }

pub type Subject = spell(lot: ItsLot, shown: ShownSpell) | incident(ShownIncident)

// As much of a spell's lot as its forms need.
pub data ItsLot { code: Text, entry_count: Size, is_released: Bool }

pub fn ItsLot.new(shown: Sheet) -> ItsLot {
  ItsLot {
    code: shown.summary.code,
    entry_count: shown.entries.size,
    is_released: shown.summary.standing is :released,
  }
}

pub fn Subject.kind(self) -> Kind {
  if self is :incident(_) { :incident } else { :spell }
}

pub fn Subject.values(self) -> Spell {
  match self {
    :spell(_, shown) => shown.spell
    :incident(shown) => shown.spell
  }
}

// The lot or the place that was out of cold.
pub fn Subject.what_warmed(self) -> Text {
  match self {
    :spell(lot, _) => lot.code
    :incident(shown) => shown.place
  }
}

pub fn Subject.label(self) -> Text {
  if self is :spell(_, shown) { "spell {shown.number}" } else { "the incident" }
}
