// The depots that scenes begin with, and the steps and readings that they share.
import calls { Edit, Seen }
import extra/data_table { Query }
import server/scenarios { TestClient }
import ../share/product { Allowance, Product }
import ../share/spell { Spell, used_minutes }
import ../share/standing { Standing }
import ./all_lots
import ./board
import ./decisions { Reading }
import ./goods { salmon }
import ./incidents
import ./journeys { NewLeg }
import ./lot { clock, warm }
import ./people { invited }
import ./sheet { Sheet }
import ./spells

// Ines is the quality lead, Omar works on the dock, and Dev and Mia drive.
pub data Depot {
  ines: TestClient,
  omar: TestClient,
  dev: TestClient,
  mia: TestClient,
  dev_id: Text,
  mia_id: Text,
  salmon_id: Text,
}

// ## Depots to begin with

pub fn without_lots(allowance: Allowance) -> Depot {
  ((ines, _), (omar, _)) = (invited("Ines", :lead), invited("Omar", :dock))
  ((dev, dev_id), (mia, mia_id)) = (invited("Dev"), invited("Mia"))
  salmon_id = ines.send(Server.goods.add(Product { ..salmon, allowance }))
  Depot { ines, omar, dev, mia, dev_id, mia_id, salmon_id }
}

// There's one lot, L-1, of salmon. Dev has carried it since 05:00.
pub fn open_depot(allowance: Allowance = 120) -> Depot {
  team = without_lots(allowance)
  team.register("L-1", "Truck 7", driver_id: team.dev_id)
  team
}

// Four lots, each allowed 60 minutes, move between Room A and Truck 7.
pub fn open_rooms() -> Depot {
  team = without_lots(60)
  for code in ["L-1", "L-2"] { team.register(code, "Room A") }
  team.register("L-3", "Truck 7", driver_id: team.dev_id)
  team.register("L-4", "Truck 7")
  team.move("L-2", "Truck 7", clock(6, 20), driver_id: team.dev_id)
  team.move("L-3", "room a", clock(6, 30))
  team
}

// Four lots, each allowed 60 minutes, have been released with 0, 30, 45 and 0 of them used.
pub fn released_rooms() -> Depot {
  team = without_lots(60)
  for code in ["L-3", "L-1", "L-2"] { team.register(code, "Room A") }
  team.register("L-4", "Room B")
  team.omar.send(Server.spells.record("L-2", warm(clock(5, 0), clock(5, 30))))
  team.omar.send(Server.spells.record("L-3", warm(clock(5, 0), clock(5, 45))))
  team.release_all()
  team
}

// Six lots, each allowed 60 minutes, have been released. L-1 to L-3 are in Room A, and L-2 has used
// 50 minutes. L-4 to L-6 are on Truck 7, with Dev, with Mia and with no driver named.
pub fn six_released() -> Depot {
  team = without_lots(60)
  for code in ["L-1", "L-2", "L-3"] { team.register(code, "Room A") }
  team.register("L-4", "Truck 7", driver_id: team.dev_id)
  team.register("L-5", "Truck 7", driver_id: team.mia_id)
  team.register("L-6", "Truck 7")
  team.omar.send(Server.spells.record("L-2", warm(clock(5, 0), clock(5, 50))))
  team.release_all()
  team
}

// ## What Omar enters

// A lot of salmon, which has been at that place since 05:00.
pub fn Depot.register(self, code: Str, place: Str, driver_id: Text? = none) {
  leg = NewLeg { place, since: clock(5, 0), driver_id }
  _ = @omar.send(Server.journeys.register(code, @salmon_id, "4 pallets", leg))
}

pub fn Depot.move(self, code: Str, place: Str, since: Moment, driver_id: Text? = none) {
  @omar.send(Server.journeys.add_leg(code, NewLeg { place, since, driver_id }))
}

// Reports an incident, and returns its id.
pub fn Depot.report(self, spell: Spell, place: Str = "Room A") -> Text {
  @omar.send(Server.incidents.report(spell, place))
}

pub fn Depot.correct(self, incident_id: Str, was: Spell, now: Spell) {
  _ = @omar.send(Server.incidents.correct(incident_id, Edit.of(was, now), "From the logger"))
}

// ## What Ines decides

// What a lead sends when she has read this many of a lot's entries.
pub fn having_read(entry_count: Int, code: Str = "L-1") -> Seen<Reading> {
  Seen.of(Reading { code, entry_count })
}

fn Depot.having_read_all(self, code: Str) -> Seen<Reading> {
  having_read(sheet_of(@ines, code).entries.size, code: code)
}

pub fn Depot.release(self, code: Str) {
  @ines.send(Server.decisions.release(@having_read_all(code), ""))
}

pub fn Depot.release_all(self) {
  for code in @codes() { @release(code) }
}

pub fn Depot.reject(self, code: Str) {
  @ines.send(Server.decisions.reject(@having_read_all(code), "Crushed"))
}

// ## What the server says

pub fn sheet_of(reader: TestClient, code: Str) -> Sheet { reader.send(Server.sheet.current(code)) }

// Every lot's code, in order.
pub fn Depot.codes(self) -> List<Text> {
  found = @ines.send(Server.all_lots.page(Query { sort: "code" }))
  expect found.rows.size == found.total
  found.rows.map(line => line.code)
}

pub fn Depot.sheets(self) -> List<Sheet> { @codes().map(code => sheet_of(@ines, code)) }

// The minutes that each lot has used by now. Its card and its own screen have to agree.
pub fn Depot.used(self) -> List<Int> {
  now = @ines.send(Server.board.time())
  cards = @ines.send(Server.board.lots()).map(card => card.summary).sorted_by(lot => lot.code)
  expect cards.map(lot => lot.spells) == @sheets().map(shown => shown.summary.spells)
  cards.map(lot => used_minutes(lot.spells, now))
}

pub fn Depot.standings(self) -> List<Standing> { @sheets().map(shown => shown.summary.standing) }
pub fn Depot.entry_counts(self) -> List<Int> { @sheets().map(shown => shown.entries.size) }
