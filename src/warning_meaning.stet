// What a lot's warnings are about, for the claims on them. It's never run.
import server/store
import ../share/product { Allowance, Product }
import ../share/spell { Spell }
import ../share/warning { Warnings, leaves_some_out }
import ../share/warm_time { all_time, minute_of }
import ./incident { Incident }
import ./lot { Entry, Lot }
import ./lot_meaning { counts }
import ./naming
import ./share_meaning {
  amended_spell, any_takes_in, is_on_leg, is_same_place, is_withdrawn, standing_leg, takes_in,
}
import ./soundness { minutes_out, was_out }
import ./state { Incidents, SavedProduct }

// ## Drivers' incidents

pub spec fn is_drivers_and_stands(incident: Incident) -> Bool {
  incident.report.role is :driver and not is_withdrawn(incident.changes)
}

// The lot spent this minute of the spell at that place, whoever was driving.
pub spec fn was_at(history: [Entry], place: Str, spell: Spell, minute: Int) -> Bool {
  takes_in(spell, minute) and any number: Int {
    is_on_leg(history, number, minute)
      and standing_leg(history, number) is some(leg)
      and is_same_place(leg.place, place)
  }
}

pub spec fn was_exposed(incidents: Incidents, history: [Entry], minute: Int) -> Bool {
  any id: Text {
    incidents.row(id) is some(incident)
      and is_drivers_and_stands(incident)
      and was_at(
        history,
        incident.place,
        amended_spell(incident.report.spell, incident.changes),
        minute,
      )
  }
}

// This takes in the minutes still to come, if the lot is at an incident that's running.
pub spec fn has_uncounted_minutes(incidents: Incidents, history: [Entry]) -> Bool {
  any minute: Int {
    was_exposed(incidents, history, minute) and not was_out(history, minute)
  }
}

// The warnings have just the minutes that the lot spent at drivers' incidents, and no empty spell.
pub spec fn tells_exposure(warnings: Warnings, incidents: Incidents, history: [Entry]) -> Bool {
  (every exposure in warnings.exposures {
    every spell in exposure.spells { takes_in(spell, minute_of(spell.from)) }
  })
    and every minute: Int {
      (any exposure in warnings.exposures { any_takes_in(exposure.spells, minute) })
        == was_exposed(incidents, history, minute)
    }
}

// ## Goods

pub type Goods = store.Table<Text, SavedProduct>

pub spec fn is_same_name(one: Str, other: Str) -> Bool {
  opaque

  naming.key(one) returns _ and naming.key(other) returns _ and naming.key(one) == naming.key(other)
}

// It has used no more than any goods of its name now allow.
pub spec fn is_within_goods(goods: Goods, checked: Lot) -> Bool {
  every id: Text {
    if goods.row(id) is some(saved) and is_same_name(saved.product.name, checked.product.name) {
      minutes_out(checked.history, all_time.to) <= saved.product.allowance
    }
  }
}

// The warning has the least that any goods of its name allow, just when that's less than its own.
pub spec fn tells_allowance(lower: Allowance?, goods: Goods, own: Product) -> Bool {
  (every id: Text {
    if goods.row(id) is some(saved) and is_same_name(saved.product.name, own.name) {
      (lower else own.allowance) <= saved.product.allowance
    }
  })
    and if lower is some(least) {
      least < own.allowance and any id: Text {
        goods.row(id) is some(saved)
          and is_same_name(saved.product.name, own.name)
          and saved.product.allowance == least
      }
    }
}

// ## Lemmas

// For a lot that's in the cold, the page's count finds the uncounted minutes, or else the incident
// is still running.
pub proof fn counting_finds_them(
  incidents: Incidents,
  history: [Entry],
  exposed: [Spell],
  counted: [Spell],
  now: Moment,
) {
  require every spell: Spell { counted.has(spell) == counts(history, spell) }
  require every spell in exposed { takes_in(spell, minute_of(spell.from)) }
  require every minute: Int {
    any_takes_in(exposed, minute) == was_exposed(incidents, history, minute)
  }

  claim if every spell in counted { spell.until is not none } {
    has_uncounted_minutes(incidents, history) == leaves_some_out(exposed, counted, now)
  }

  if (any spell in exposed { spell.until is none })
      and every spell in counted { spell.until is not none } {
    prove was_exposed(incidents, history, all_time.to) and not was_out(history, all_time.to)
  }
}
