// What every screen is told about a lot. It has the spells and not their total, since the page
// keeps counting while one is running.
import ../share/product { Product }
import ../share/spell { Spell }
import ../share/standing { Standing }
import ./lot { KnownLeg, Lot }
import ./lot_meaning { counts, is_released, was_last_released }

pub data ShownLeg { key number: Int, place: Text, since: Moment, driver: Text? }

pub fn ShownLeg.new(known: KnownLeg) -> ShownLeg {
  leg = known.leg
  ShownLeg { number: known.number, place: leg.place, since: leg.since, driver: leg.driver?.name }
}

pub data Summary {
  key code: Text,
  product: Product,
  load: Text,
  is_sample: Bool,
  standing: Standing,
  journey: List<ShownLeg>,
  spells: List<Spell>,

  // If the lot is back on hold, these are the spells that it was released with.
  signed_spells: List<Spell>?,
}

pub fn Summary.new(code: Str, saved: Lot) -> Summary {
  claim result.code == code and result.product == saved.product
  claim (result.standing is :released) == is_released(saved.history)
  claim (result.standing is :released | :back_on_hold) == was_last_released(saved.history)
  claim every spell: Spell { result.spells.has(spell) == counts(saved.history, spell) }

  Summary {
    code,
    product: saved.product,
    load: saved.load,
    is_sample: saved.is_sample,
    standing: saved.standing(),
    journey: saved.journey().map(known => ShownLeg(known)),
    spells: saved.counted_spells(),
    signed_spells: if saved.standing() is :back_on_hold {
      saved.as_last_signed()?.counted_spells()
    } else {
      none
    },
  }
}
