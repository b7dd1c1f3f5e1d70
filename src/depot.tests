// The people and the lot that most scenes begin with.
import calls { Seen }
import server/scenarios { TestClient }
import ../share/product { Allowance, Product }
import ./decisions { Reading }
import ./goods { salmon }
import ./journeys { NewLeg }
import ./lot { clock }
import ./people { invited }

// Ines is the quality lead, Omar works on the dock, and Dev and Mia drive.
pub data Depot {
  ines: TestClient,
  omar: TestClient,
  dev: TestClient,
  mia: TestClient,
  dev_id: Text,
  mia_id: Text,
  salmon_id: Text,
}

// There's one lot, L-1, of salmon. Dev has carried it since 05:00.
pub fn open_depot(allowance: Allowance = 120) -> Depot {
  opened = without_lots(allowance)
  opened.register("L-1")
  opened
}

pub fn without_lots(allowance: Allowance) -> Depot {
  ((ines, _), (omar, _)) = (invited("Ines", :lead), invited("Omar", :dock))
  ((dev, dev_id), (mia, mia_id)) = (invited("Dev"), invited("Mia"))
  salmon_id = ines.send(Server.goods.add(Product { ..salmon, allowance }))
  Depot { ines, omar, dev, mia, dev_id, mia_id, salmon_id }
}

pub fn Depot.register(self, code: Str) {
  leg = NewLeg { place: "Truck 7", since: clock(5, 0), driver_id: @dev_id }
  _ = @omar.send(Server.journeys.register(code, @salmon_id, "4 pallets", leg))
}

// What a lead sends when she has read this many of a lot's entries.
pub fn having_read(entry_count: Int, code: Str = "L-1") -> Seen<Reading> {
  Seen.of(Reading { code, entry_count })
}
