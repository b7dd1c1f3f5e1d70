import calls { Edit, Seen }
import server/access_test { Customer }
import server/scenarios { TestClient, anonymous }
import server/two_worlds
import ../share/product { Product }
import ./account { signed_in }
import ./decisions
import ./depot { having_read, open_depot }
import ./goods { salmon }
import ./incident_sheet
import ./incidents
import ./journeys { NewLeg }
import ./lot { clock, warm }
import ./main { play }
import ./people { invited }
import ./places
import ./sheet
import ./spells
import ./board

// This fails if a driver can see or change another's lots, or if any role can use what isn't meant
// for it. It finds each export by itself.
test "each route keeps drivers apart, and keeps to its roles" with scenarios {
  set_time_limit(5m)
  access_test.run(play, set_up_users, [
    :shared("/_calls/account/join"),
    :shared("/_calls/reset/*"),
  ])
}

// This plays a scene twice, changing only a secret, and fails if any route then sends an outsider
// something different.
test "a driver can't tell that a lot which they didn't carry exists" with scenarios {
  set_time_limit(5m)
  two_worlds.run(play, worlds => {
    team = open_depot()
    leg = NewLeg { place: "Van 2", since: clock(8, 0), driver_id: team.mia_id }
    _ = worlds.secretly(owner: team.ines, outsiders: [team.dev, anonymous()], () => {
      _ = team.ines.send(Server.journeys.register("L-2", team.salmon_id, "", leg))
      team.ines.send(Server.spells.record("L-2", warm(clock(8, 0), clock(8, 5))))
      team.ines.post_call(Server.decisions.release(having_read(2, code: "L-2"), ""))
    })
  })
}

test "a driver whose leg was withdrawn can't tell what has happened to the lot since"
    with scenarios {
  set_time_limit(5m)
  two_worlds.run(play, worlds => {
    (team, spell) = (open_depot(), warm(clock(8, 0), none))
    team.dev.send(Server.spells.record("L-1", spell))
    team.omar.send(Server.journeys.withdraw_leg("L-1", 1, "Wrong truck"))
    _ = worlds.secretly(owner: team.ines, outsiders: [team.dev], () => {
      team.ines.send(Server.spells.withdraw("L-1", 1, Seen.of(spell), "Wrong lot"))
      team.ines.post_call(Server.decisions.release(having_read(4), ""))
    })

    _ = team.dev.post_call(Server.decisions.reject(having_read(4), "Just asking"))
  })
}

test "an incident doesn't tell a driver of other lots, or of anyone else's incidents"
    with scenarios {
  set_time_limit(5m)
  two_worlds.run(play, worlds => {
    (team, spell) = (open_depot(), warm(clock(6, 0), none))
    id = team.dev.send(Server.incidents.report(spell, "Truck 7"))
    _ = worlds.secretly(owner: team.omar, outsiders: [team.dev], () => {
      for (code, place) in [("L-2", "TRUCK 7"), ("L-3", "Room A")] {
        leg = NewLeg { place, since: clock(5, 0) }
        _ = team.omar.send(Server.journeys.register(code, team.salmon_id, "", leg))
      }

      team.omar.post_call(Server.incidents.report(spell, "Room A"))
    })

    _ = team.dev.send(Server.places.matching(""))
    for place in ["Truck 7", "Room A"] {
      _ = team.dev.send(Server.incident_sheet.preview(place, clock(6, 0), none))
      _ = team.dev.send(Server.incidents.report(spell, place))
    }

    team.dev.send(Server.incidents.end(id))
    _ = team.dev.send(Server.incident_sheet.current(id))
  })
}

test "a warning doesn't tell a driver of another's incident, on a truck that they shared"
    with scenarios {
  set_time_limit(5m)
  two_worlds.run(play, worlds => {
    team = open_depot()
    _ = worlds.secretly(owner: team.mia, outsiders: [team.dev], () => {
      team.mia.post_call(Server.incidents.report(warm(clock(6, 0), clock(7, 40)), "Truck 7"))
    })

    _ = team.dev.send(Server.sheet.current("L-1"))
    _ = team.dev.send(Server.board.lots())
    (first, second) = (warm(clock(6, 0), clock(6, 10)), warm(clock(6, 0), clock(6, 20)))
    id = team.dev.send(Server.incidents.report(first, "Truck 7"))
    _ = team.dev.send(Server.incidents.correct(id, Edit.of(first, second), "Misread"))
    team.dev.send(Server.incidents.withdraw(id, Seen.of(second), "Another truck"))
  })
}

test "only staff can tell what a member's email address is" with scenarios {
  set_time_limit(5m)
  two_worlds.run(play, worlds => {
    (admin, (bo, _)) = (signed_in("admin"), invited("bo"))
    _ = worlds.secretly_either(
      owner: admin,
      outsiders: [bo, anonymous()],
      () => admin.post_call(Server.people.invite("Ann", "ann@example.com", :driver)),
      () => admin.post_call(Server.people.invite("Ann", "amy@example.com", :driver)),
    )
  })
}

// What a role may use is listed after `except`, so that a route that's added later is refused too.
const not_for_leads = """
  /_calls/sample/* /_calls/people/* except /_calls/people/list /_calls/people/invite
  /_calls/people/withdraw /_calls/people/set_disabled
  """

const not_for_the_dock = """
  /_calls/decisions/* /_calls/goods/* /_calls/incident_releases/* /_calls/people/* /_calls/sample/*
  except /_calls/goods/list
  """

const not_for_admins = """
  /_calls/decisions/* /_calls/goods/* /_calls/incidents/* /_calls/journeys/* /_calls/spells/*
  /_calls/incident_releases/* /_calls/incident_sheet/preview except /_calls/goods/list
  """

// This is called for each of two drivers, on one server.
fn set_up_users(name: Str) -> Customer {
  ((driver, driver_id), (signed_out, _), admin) =
    (invited(name), invited("old-{name}"), signed_in("admin"))
  expect signed_out.post("/_calls/sign_out", "").status() == 204
  ((lead, _), (dock, _)) = (invited("lead-{name}", :lead), invited("dock-{name}", :dock))
  (leaver, leaver_id) = invited("left-{name}", :lead)
  give_a_lot(name, driver, driver_id, lead)
  Customer {
    people: [driver],
    staff: [copy admin, copy lead, copy dock],  // They may see every lot.
    staff_only: [
      "/_calls/decisions/*", "/_calls/goods/*", "/_calls/incident_releases/*",
      "/_calls/journeys/*", "/_calls/people/*", "/_calls/sample/*",
    ],
    leavers: [(leaver, admin.new_call(Server.people.set_disabled(leaver_id, true)))],
    refused: [
      (signed_out, "/_calls/account/me"),
      (lead, not_for_leads),
      (dock, not_for_the_dock),
      (admin, not_for_admins),
    ],
  }
}

// The lot ends up with a release behind it, a running spell and a running incident, so that each
// route has work to do.
fn give_a_lot(name: Str, driver: TestClient, driver_id: Str, lead: TestClient) {
  product_id = lead.send(Server.goods.add(Product { ..salmon, name: "{name} fillets" }))
  leg = NewLeg { place: "{name} truck", since: clock(5, 0), driver_id }
  code = lead.send(Server.journeys.register("{name}-1", product_id, "{name} pallets", leg))
  lead.send(Server.decisions.release(having_read(1, code: code), "{name} is fine"))
  _ = driver.send(Server.sheet.as_signed(code, 2))

  (first, second) = (warm(clock(8, 50), none, cause: name), warm(clock(8, 55), none, cause: name))
  for _ in 0..3 { driver.send(Server.spells.record(code, first)) }
  _ = driver.send(Server.spells.correct(code, 1, Edit.of(first, second), "{name} misread"))
  driver.send(Server.spells.withdraw(code, 2, Seen.of(first), "{name} repeated"))
  driver.send(Server.spells.end(code, 3))

  ids = List.filled_by(3, _ => driver.send(Server.incidents.report(first, leg.place)))
  _ = driver.send(Server.incidents.correct(ids[0], Edit.of(first, second), "{name} misread"))
  driver.send(Server.incidents.withdraw(ids[1], Seen.of(first), "{name} repeated"))
  driver.send(Server.incidents.end(ids[2]))
}
