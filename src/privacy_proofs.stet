// Proves that asking for a lot tells a driver nothing about one that they didn't carry. Nothing
// calls this. A proof can't compare two walks of a table, so access.tests covers the lists.
import server/backend { User }
import server/private_rows { Private }
import ../share/roles { Role }
import ./access
import ./lot { Lot }
import ./lot_meaning { has_carried }
import ./sheet { Sheet }
import ./state { State }

type Outcome<T, E> = replied(T) | refused(E)

fn outcome<T, E>(ask: fn() -> T fails E) -> Outcome<T, E> {
  :replied(ask() catch refusal { return :refused(refusal) })
}

// Every mutation that a driver may make to a lot begins with `lot_to_report_on`.
pub type Request = current | as_signed(entry_number: Size) | report
type Reply = sheet(Sheet) | lot(Lot)

fn reply_to(db: State, user: User, code: Text, request: Request) -> Reply {
  match request {
    :current => :sheet(sheet.current(user, db, code))
    :as_signed(entry_number) => :sheet(sheet.as_signed(user, db, code, entry_number))
    :report => :lot(access.lot_to_report_on(db, user, code))
  }
}

pub fn a_hidden_lot_is_like_none(
  edit db: State,
  user: User,
  hidden: Lot,
  code: Text,
  request: Request,
) -> ProofOnly<Bool> fails nothing {
  claim result

  key = code.upper_ascii()
  db.lots.remove(key)
  prove access.find_lot(db, user, code) fails _
  without = outcome(() => reply_to(db, user, code, request))
  db.lots.put(key, Private(key, hidden))
  beside = outcome(() => reply_to(db, user, code, request))
  prove without is :refused(_)
  proof_only(
    access.role_of(user) is not :driver
      or has_carried(hidden.history, user.id)
      or identical(without, beside)
  )
}

// A server that showed nobody anything would pass that too. The code may be in either case.
pub fn others_get_the_lot(edit db: State, user: User, code: Text, saved: Lot) -> ProofOnly<Bool>
    fails nothing {
  claim result

  key = code.upper_ascii()
  db.lots.put(key, Private(key, saved))
  found = outcome(() => access.find_lot(db, user, code))
  is_staff = [Role.dock, Role.lead, Role.admin].any(role => role.rank() == user.role)
  proof_only(
    (found is :replied(got) and got == saved) == (is_staff or has_carried(saved.history, user.id))
  )
}
