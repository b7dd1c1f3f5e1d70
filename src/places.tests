import calls { Seen }
import test_tabs { css }
import server/scenarios { TestClient }
import ./depot { open_rooms, sheet_of }
import ./incidents
import ./journeys
import ./lot { clock, failure }
import ./main { play }

with scenarios

fn offered(person: TestClient, typed: Str = "") -> List<Text> {
  person.send(Server.places.matching(typed))
}

test "each place is suggested once, and to a driver only from what they can see" {
  play(() => {
    team = open_rooms()
    team.move("L-1", "Bay 2", clock(8, 0))
    team.move("L-4", "Rom A", clock(8, 0))
    team.omar.send(Server.journeys.withdraw_leg("L-4", 2, "Misspelled"))
    _ = team.omar.send(Server.incidents.report(failure(), "Room Z"))
    _ = team.dev.send(Server.incidents.report(failure(), "Van 9"))
    mistake = team.omar.send(Server.incidents.report(failure(), "Rom Z"))
    team.omar.send(Server.incidents.withdraw(mistake, Seen.of(failure()), "Misspelled"))

    expect offered(team.omar) == ["Bay 2", "Room A", "Room Z", "Truck 7", "Van 9"]
    expect offered(team.omar, typed: "OMZ") == ["Room Z"]
    expect offered(team.dev) == ["Room A", "Truck 7", "Van 9"] and offered(team.mia).is_empty()
  })
}

test "the forms for an incident, a leg and a new lot all suggest places" with test_tabs {
  play(() => {
    team = open_rooms()
    (address, button) = each(
      ("/incidents", "Report an incident"),
      ("/lots/L-1", "Add a leg"),
      ("/", "Register a lot"),
    )

    tab = team.omar.open_tab(address)
    tab.click(button)
    tab.type("Vehicle or place", "tru")
    expect tab.texts(css("[role=option]")) == ["Truck 7"]
    tab.click(css("[role=option]"))
    expect tab.value("Vehicle or place") == "Truck 7"
    if button == "Add a leg" {
      tab.click("Add it")
      expect sheet_of(team.ines, "L-1").summary.journey.map(it => it.place) == ["Room A", "Truck 7"]
    }
  })
}
