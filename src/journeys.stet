// Registering a lot, and the legs of its journey. A leg that names a driver lets them see the lot.
import calls
import server/backend { Tx, User }
import ../share/lot_code { LotCode }
import ../share/roles { Role }
import ../share/spell { Reason }
import ./access
import ./account
import ./entries
import ./lot { Leg, Load, Lot, Person, Place }
import ./state { State, database }

pub data NewLeg { place: Place, since: Moment, driver_id: Text? = none }
pub data Driver { key id: Text, name: Text }

// The drivers who can be named on a leg.
export query drivers(user: User) -> List<Driver> {
  access.permit(user, :keep_journeys)
  everyone = database.members().list().items
  working = everyone.filter(member => member.role == Role.driver.rank() and not member.disabled)
  working
    .map(member => Driver { id: member.id, name: account.name_of(database.state(), member.id) })
    .sorted_by(driver => driver.name)
}

// Returns the code as it's saved.
export mutation register(
  user: User,
  edit db: State,
  edit tx: Tx,
  code: LotCode,
  product_id: Text,
  load: Load,
  first_leg: NewLeg,
) -> Text {
  access.permit(user, :keep_journeys)
  key = lot_code.as_saved(code)
  if db.lots.has(key) {
    fail calls.invalid("{key} is already registered.", field: "code")
  }

  chosen =
    db.goods.get(product_id) else fail calls.invalid("Choose the goods.", field: "product_id")
  leg = checked_leg(db, tx, first_leg)
  entries.append(
    edit db,
    tx,
    code,
    Lot { product: chosen.product, load, history: [] },
    :registered(leg),
  )
  key
}

export mutation add_leg(user: User, edit db: State, edit tx: Tx, code: Text, leg: NewLeg) {
  access.permit(user, :keep_journeys)
  found = access.find_lot(db, user, code)
  checked = checked_leg(db, tx, leg)
  entries.append(edit db, tx, code, found, :moved(checked))
}

// A leg never changes, so its number is enough to say which one the person saw.
export mutation withdraw_leg(
  user: User,
  edit db: State,
  edit tx: Tx,
  code: Text,
  number: Int,
  reason: Reason,
) {
  access.permit(user, :keep_journeys)
  found = access.find_lot(db, user, code)
  if not found.journey().any(known => known.number == number) {
    fail calls.invalid("That leg is no longer part of the journey.")
  }

  entries.append(edit db, tx, code, found, :leg_withdrawn(number, reason))
}

fn checked_leg(db: State, tx: Tx, leg: NewLeg) -> Leg {
  entries.check_is_past(leg.since, tx.now, "The start of the leg")
  id = leg.driver_id else return Leg { place: leg.place, since: leg.since, driver: none }
  if tx.members.get(id) is some(member)
      and member.role == Role.driver.rank()
      and not member.disabled {
    driver = Person { id, name: account.name_of(db, id) }
    return Leg { place: leg.place, since: leg.since, driver }
  }

  fail calls.invalid("That person isn't one of the depot's drivers.", field: "driver_id")
}
