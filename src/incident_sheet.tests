import calls { Edit, Seen }
import test_tabs { css }
import server/scenarios { TestClient }
import ../share/spell { used_minutes }
import ./account { signed_in }
import ./depot { open_rooms }
import ./incidents
import ./lot { clock, failure, warm }
import ./main { play }
import ./people { invited }
import ./spells

with scenarios

fn minutes(lots: [WarmedLot]) -> List<Text> {
  lots.map(it => "{it.summary.code} {used_minutes(it.share, clock(9, 0))}")
}

fn listed(person: TestClient, search: Str = "") -> List<Text> {
  person.send(Server.incident_sheet.page(Query { search })).rows.map(it => it.place)
}

test "an incident warms the lots that its preview listed" {
  play(() => {
    team = open_rooms()
    (person, place, lots) = each(
      (copy team.omar, "Room A", "L-1 50, L-2 20, L-3 20"),
      (copy team.omar, "truck7", "L-2 30, L-3 30, L-4 50"),
      (copy team.omar, "Room Z", ""),
      (copy team.dev, "Truck 7", "L-2 30, L-3 30"),
      (copy team.dev, "Room A", ""),
      (copy team.mia, "Truck 7", ""),
    )

    preview = person.send(Server.incident_sheet.preview(place, clock(6, 0), clock(6, 50)))
    id = person.send(Server.incidents.report(failure(), place))
    expect minutes(preview).join(", ") == lots
    expect minutes(team.ines.send(Server.incident_sheet.current(id)).lots) == minutes(preview)
  })
}

test "everyone but drivers is shown what a driver's incident doesn't cover" {
  play(() => {
    (team, spell) = (open_rooms(), warm(clock(6, 0), clock(7, 0)))
    id = team.dev.send(Server.incidents.report(spell, "Truck 7"))
    team.move("L-2", "Truck 7", clock(6, 45), driver_id: team.mia_id)
    asking = Server.incident_sheet.current(id)
    for person in [copy team.omar, copy team.ines, signed_in("admin")] {
      expect minutes(person.send(asking).lots) == ["L-2 25", "L-3 30"]
      expect minutes(person.send(asking).uncovered) == ["L-2 15", "L-4 60"]
    }

    expect minutes(team.dev.send(asking).lots) == ["L-2 25", "L-3 30"]
    expect team.dev.send(asking).uncovered.is_empty()
    expect team.mia.send(asking) fails e and e.kind is :not_found
    expect not signed_in("admin").send(asking).incident.may_amend
  })
}

test "incidents are listed newest first, and a driver has only their own" {
  play(() => {
    (team, running) = (open_rooms(), warm(clock(8, 0), none))
    _ = team.dev.send(Server.incidents.report(warm(clock(8, 30), none), "Truck 7"))
    _ = team.omar.send(Server.incidents.report(running, "Room A"))
    _ = team.omar.send(Server.incidents.report(failure(), "Room B"))
    mistake = team.omar.send(Server.incidents.report(running, "Room C"))
    team.omar.send(Server.incidents.withdraw(mistake, Seen.of(running), "Wrong room"))

    expect listed(team.ines) == ["Room C", "Room B", "Room A", "Truck 7"]
    expect listed(team.ines, search: "room chiller") == ["Room B"]
    expect listed(team.dev) == ["Truck 7"] and listed(team.mia).is_empty()
    asking = Server.incident_sheet.running()
    expect team.ines.send(asking).map(it => it.place) == ["Room A", "Truck 7"]
    expect team.dev.send(asking).map(it => it.place) == ["Truck 7"]
  })
}

test "an incident's history has who did what, the old and new values, and why" {
  play(() => {
    (team, running, ended) = (open_rooms(), warm(clock(8, 0), none), warm(clock(8, 0), clock(9, 0)))
    id = team.omar.send(Server.incidents.report(running, "Room A"))
    team.omar.send(Server.incidents.end(id))
    _ = team.ines.send(Server.incidents.correct(id, Edit.of(ended, failure()), "From the logger"))
    team.omar.send(Server.incidents.withdraw(id, Seen.of(failure()), "Wrong room"))

    sheet = team.ines.send(Server.incident_sheet.current(id))
    expect sheet.entries.map(it => it.author) == ["Omar", "Omar", "Ines", "Omar"]
    expect sheet.entries.map(it => it.what) == [
      :recorded(1, running),
      :ended(1, ended),
      :corrected(1, ended, failure(), "From the logger"),
      :withdrawn(1, failure(), "Wrong room"),
    ]
    expect sheet.lots.is_empty() and not sheet.incident.may_amend
  })
}

test "someone who has become a driver sees only their own lots in what they reported" {
  play(() => {
    (team, (lena, lena_id)) = (open_rooms(), invited("Lena", :dock))
    id = lena.send(Server.incidents.report(failure(), "Room A"))
    signed_in("admin").send(Server.people.set_role(lena_id, :driver))
    team.move("L-3", "Van 2", clock(8, 0), driver_id: lena_id)
    sheet = lena.send(Server.incident_sheet.current(id))
    expect minutes(sheet.lots) == ["L-3 20"] and not sheet.incident.may_amend
  })
}

// ## Through the page

test "an incident opens onto its history, and each lot's share, time left and standing"
    with test_tabs {
  play(() => {
    team = open_rooms()
    tab = signed_in("admin").open_tab("/incidents")
    expect tab.is_visible("There are no incidents.")
    team.omar.send(Server.spells.record("L-3", warm(clock(5, 0), clock(5, 5))))
    id = team.omar.send(Server.incidents.report(failure(), "Room A"))
    team.release_all()
    logged = Spell { ..failure(), until: clock(7, 10) }
    _ = team.ines.send(Server.incidents.correct(id, Edit.of(failure(), logged), "From the logger"))
    _ = team.omar.send(Server.incidents.report(warm(clock(5, 0), none), "Room B"))

    tab.reload()
    expect tab.texts(css(".row-link")) == ["Room B", "Room A"]
    expect tab.is_visible("Running") and tab.is_visible("1 h 10 min")
    tab.click("Room A")
    expect tab.is_visible("6:00 AM to 7:10 AM · 1 h 10 min")
    expect tab.texts(css(".row-link")) == ["L-1", "L-2", "L-3"]
    expect tab.texts(css(".share")) == ["1 h 10 min", "20 min", "40 min"]
    expect tab.texts(css(".time-left")) == ["10 min over", "40 min left", "15 min left"]
    expect tab.texts(css(".standing")) == ["Back on hold", "Released", "Back on hold"]
    expect tab.texts(css(".headline"))
      == ["Ines corrected the incident", "Omar reported the incident"]
    expect tab.texts(css(".changes dd")) == ["6:50 AM → 7:10 AM", "50 min → 1 h 10 min"]
    expect tab.is_visible("From the logger")
  })
}

test "a driver's incident shows the dock which lots it doesn't cover" with test_tabs {
  play(() => {
    team = open_rooms()
    id = team.dev.send(Server.incidents.report(warm(clock(6, 0), clock(7, 0)), "Truck 7"))
    (dock, driver) = (team.omar.open_tab("/incidents/{id}"), team.dev.open_tab("/incidents/{id}"))
    expect dock.texts(css(".uncovered-lots :is(.row-link, .share)")) == ["L-4", "1 h"]
    expect driver.texts(css(".row-link, .share")) == ["L-2", "40 min", "L-3", "30 min"]
    expect driver.count(css(".uncovered-lots")) == 0
    expect team.mia.open_tab("/incidents/{id}")
      .is_visible("There's no such incident among those that you can see.")
  })
}

test "the longest place and cause fit each screen that shows an incident, at any width"
    with test_tabs {
  set_time_limit(5m)
  play(() => {
    (team, place) = (open_rooms(), "W".repeat(60))
    team.move("L-2", place, clock(7, 0), driver_id: team.dev_id)
    team.move("L-4", place, clock(7, 0))
    id = team.dev.send(
      Server.incidents.report(warm(clock(8, 0), none, cause: "W".repeat(200)), place)
    )
    tab = team.ines.open_tab("/")
    for address in ["/", "/incidents", "/lots/L-2", "/incidents/{id}"] {
      tab.visit(address)
      for width in [360, 770, 1000, 1440] {
        tab.resize(width, 900)
        expect not tab.overflows_horizontally(css("html, nav, h1, .banner, .alert"))
      }
    }

    tab.resize(360, 740)
    tab.click("Report for the whole place")
    expect tab.count(css(".preview li")) == 2
      and not tab.overflows_horizontally(css("html, dialog"))
  })
}
