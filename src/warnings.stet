// Finds a lot's warnings. They're worked out for each reply, and never saved.
import server/backend { User }
import ../share/product { Allowance, Product }
import ../share/spell { Spell }
import ../share/warning { Exposure, Warnings }
import ./access
import ./incident { Incident }
import ./lot { Entry, KnownLeg, Lot }
import ./naming
import ./share_meaning { amended_spell, any_takes_in, are_parts_of, is_journey_of }
import ./shares
import ./state { Incidents, State }
import ./warning_meaning {
  Goods, is_drivers_and_stands, is_same_name, tells_allowance, tells_exposure, was_at,
}

// What lots are compared with. It's gathered once, however many lots a reply has.
pub type Lookout { incidents: List<Watched> = [], goods: List<Kind> = [] }

// A driver's is empty, since a warning would tell them of other people's incidents, or of goods.
pub fn Lookout.new(db: State, user: User) -> Lookout {
  claim if access.role_of(user) is :driver {
    result.is_empty()
  } else {
    result.watches(db.incidents) and result.knows(db.goods)
  }

  if not access.may(user, :see_everything) { return Lookout {} }
  Lookout {
    incidents: db.incidents.all().to_list().filter_map(((id, saved)) => watch(id, saved)),
    goods: db.goods.all().to_list().map(((id, saved)) => Kind(id, saved.product)),
  }
}

pub spec fn Lookout.is_empty(self) -> Bool { @incidents.is_empty() and @goods.is_empty() }

// It has every driver's incident that stands, and no other.
pub spec fn Lookout.watches(self, incidents: Incidents) -> Bool {
  (every watched in @incidents {
    incidents.row(watched.id) is some(saved)
      and is_drivers_and_stands(saved)
      and watched.tells(saved)
  })
    and every id: Text {
      if incidents.row(id) is some(saved) and is_drivers_and_stands(saved) {
        any watched in @incidents { watched.id == id }
      }
    }
}

// It has all of the goods, as they are now.
pub spec fn Lookout.knows(self, goods: Goods) -> Bool {
  (every kind in @goods { goods.row(kind.id)?.product == kind.product }) and every id: Text {
    if goods.row(id) is not none {
      any kind in @goods { kind.id == id }
    }
  }
}

pub fn Lookout.warnings(self, saved: Lot) -> Warnings {
  claim if @is_empty() { result == Warnings {} }
  claim every incidents: Incidents {
    if @watches(incidents) { tells_exposure(result, incidents, saved.history) }
  }

  claim every goods: Goods {
    if @knows(goods) {
      tells_allowance(result.goods_allowance, goods, saved.product)
    }
  }

  journey = saved.journey()
  place_keys = journey.map(known => naming.key(known.leg.place))
  var found = Warnings { goods_allowance: @lower_allowance(saved.product) }
  for done, watched in @incidents {
    invariant every minute: Int {
      (any exposure in found.exposures { any_takes_in(exposure.spells, minute) })
        == any it in @incidents[..done] { was_at(saved.history, it.place, it.spell, minute) }
    }

    if watched.exposure(journey, place_keys) is some(exposure) { found.exposures.push(exposure) }
  }

  found
}

// ## Drivers' incidents

type Watched { id: Text, place: Text, place_key: Text, reporter: Text, spell: Spell }
  claim has_key(@place, @place_key)

spec fn has_key(name: Str, key: Str) -> Bool {
  naming.key(name) returns _ and naming.key(name) == key
}

fn watch(id: Str, saved: Incident) -> Watched? {
  claim (result is not none) == is_drivers_and_stands(saved)
  claim if result is some(watched) { watched.id == id and watched.tells(saved) }

  (driver, known) = (try saved.driver(), saved.known())
  if known.is_withdrawn { return none }
  place = saved.place
  Watched { id, place, place_key: naming.key(place), reporter: driver.name, spell: known.spell }
}

spec fn Watched.tells(self, saved: Incident) -> Bool {
  @place == saved.place and @spell == amended_spell(saved.report.spell, saved.changes)
}

fn Watched.exposure(self, journey: [KnownLeg], place_keys: [Text]) -> Exposure? {
  proved require every known in journey {
    any key in place_keys { has_key(known.leg.place, key) }
  }

  claim if result is some(found) { are_parts_of(@spell, found.spells) }
  claim every history: List<Entry> {
    if is_journey_of(history, journey) {
      every minute: Int {
        (result is some(found) and any_takes_in(found.spells, minute))
          == was_at(history, @place, @spell, minute)
      }
    }
  } by {
    share_meaning.journey_says_where(history, journey)
  }

  // Most incidents were somewhere else, and this rules those out cheaply.
  if not place_keys.has(@place_key) { return none }
  spells = shares.parts_at(journey, @place, :anyone, @spell)
  if spells.is_empty() { return none }
  Exposure { incident: @id, place: @place, reporter: @reporter, spells }
}

// ## Goods

type Kind { id: Text, product: Product, name_key: Text }
  claim has_key(@product.name, @name_key)

fn Kind.new(id: Str, product: Product) -> Kind {
  claim result.id == id and result.product == product

  Kind { id, product, name_key: naming.key(product.name) }
}

// Earlier builds let two kinds of goods share a name, so this takes the least that they allow.
fn Lookout.lower_allowance(self, own: Product) -> Allowance? {
  claim if @goods.is_empty() { result is none }
  claim every goods: Goods {
    if @knows(goods) { tells_allowance(result, goods, own) }
  }

  name_key = naming.key(own.name)
  lower =
    @goods.filter(kind => kind.product.allowance < own.allowance and kind.name_key == name_key)
  lower.map(kind => kind.product.allowance).min()
}
