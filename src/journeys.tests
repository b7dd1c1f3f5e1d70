import calls { Edit, Seen }
import test_tabs { css }
import server/scenarios { becomes_true }
import ./account { signed_in }
import ./board
import ./decisions
import ./depot { having_read, open_depot }
import ./lot { clock, warm }
import ./main { play }
import ./people { invited }
import ./spells

with scenarios

test "two lots can't share a code, whatever its case" {
  play(() => {
    team = open_depot()
    leg = NewLeg { place: "Bay 1", since: clock(8, 0) }
    expect team.omar.send(Server.journeys.register("l-2", team.salmon_id, "", leg)) == "L-2"
    expect team.register("l-1", "Truck 7", driver_id: team.dev_id) fails e
      and e.message == "L-1 is already registered."
  })
}

test "a code in any case reaches the one lot, through every call and at every address"
    with test_tabs {
  play(() => {
    (team, code) = (open_depot(), each("sal-9x", "Sal-9X", "SAL-9X"))
    team.register("sAl-9x", "Truck 7", driver_id: team.dev_id)
    (running, ended) = (warm(clock(8, 30), none), warm(clock(8, 30), clock(9, 0)))
    shorter = warm(clock(8, 40), clock(9, 0))
    team.dev.send(Server.spells.record(code, running))
    team.dev.send(Server.spells.end(code, 1))
    _ = team.dev.send(Server.spells.correct(code, 1, Edit.of(ended, shorter), "Misread"))
    team.dev.send(Server.spells.withdraw(code, 1, Seen.of(shorter), "Wrong lot"))
    team.omar.send(Server.journeys.add_leg(code, NewLeg { place: "Bay 1", since: clock(8, 0) }))
    team.omar.send(Server.journeys.withdraw_leg(code, 2, "Wrong bay"))
    team.ines.send(Server.decisions.reject(having_read(7, code: code), "Spoiled"))
    team.ines.send(Server.decisions.release(having_read(8, code: code), ""))
    expect team.ines.send(Server.board.lots()).map(it => it.summary.code) == ["L-1", "SAL-9X"]

    tab = team.ines.open_tab("/lots/{code}/signed/9")
    expect tab.is_visible("SAL-9X · Salmon") and tab.count(css(".history li")) == 9
    expect tab.title() == "SAL-9X as signed · Time Out of Cold"
    expect tab.attribute("See the lot as it is now", "href") == "/lots/SAL-9X"

    tab.visit("/lots/{code}")
    expect tab.is_visible("SAL-9X · Salmon") and tab.title() == "SAL-9X · Time Out of Cold"
    tab.click("Add a leg")
    expect tab.is_visible("SAL-9X has moved")
  })
}

test "neither a driver nor an admin can register or move a lot" {
  play(() => {
    team = open_depot()
    leg = NewLeg { place: "Van 2", since: clock(8, 0), driver_id: team.mia_id }
    for person in [copy team.dev, copy team.mia, signed_in("admin")] {
      expect person.send(Server.journeys.register("L-2", team.salmon_id, "", leg)) fails e
        and e.kind is :forbidden
      expect person.send(Server.journeys.add_leg("L-1", leg)) fails e and e.kind is :forbidden
      expect person.send(Server.journeys.withdraw_leg("L-1", 1, "No")) fails e
        and e.kind is :forbidden
    }
  })
}

test "a leg has to have begun, and can only name a driver who works here" {
  play(() => {
    team = open_depot()
    later = NewLeg { place: "Van 2", since: clock(9, 30) }
    expect team.omar.send(Server.journeys.add_leg("L-1", later)) fails e
      and e.message.contains("in the future")

    signed_in("admin").send(Server.people.set_disabled(team.mia_id, true))
    expect team.omar.send(Server.journeys.drivers()).map(driver => driver.name) == ["Dev"]
    for driver_id in [copy team.mia_id, invited("Lena", :dock).1, "nobody"] {
      leg = NewLeg { place: "Van 2", since: clock(8, 0), driver_id }
      expect team.omar.send(Server.journeys.add_leg("L-1", leg)) fails e and e.field == "driver_id"
    }
  })
}

test "a leg is only withdrawn once" {
  play(() => {
    team = open_depot()
    withdrawal = Server.journeys.withdraw_leg("L-1", 1, "Wrong truck")
    team.omar.send(withdrawal)
    expect team.ines.send(withdrawal) fails e
      and e.message == "That leg is no longer part of the journey."
  })
}

test "the dock registers a lot and hands it to a driver, whose board follows" with test_tabs {
  play(() => {
    team = open_depot()
    (dock, driver) = (team.omar.open_tab("/"), team.mia.open_tab("/"))
    expect not driver.is_visible("Register a lot")
    dock.click("Register a lot")
    dock.type("Lot code", "sal 9")
    dock.type("Kind of goods", "Salmon (2 h)")
    dock.type("Vehicle or place", "Cold room 1")
    dock.type("There since", "2027-03-01T07:30")
    dock.click("Register it")
    expect dock.is_visible("Use up to 24 letters, digits and hyphens, with no spaces.")
    dock.type("Lot code", "sal-9")
    dock.click("Register it")
    expect dock.address() == "/lots/SAL-9"

    dock.click("Add a leg")
    dock.type("Vehicle or place", "Van 2")
    dock.type("Carried by", "Mia")
    dock.click("Add it")
    expect dock.texts(css(".journey small")) == ["From 7:30 AM", "From 9:00 AM, carried by Mia"]
    expect becomes_true(15s, () => driver.is_visible("SAL-9"))

    dock.click("Withdraw Van 2")
    dock.type("Reason", "It went on another van")
    dock.click("Withdraw it")
    expect dock.texts(css(".journey span")) == ["Cold room 1"]
    expect dock.is_visible("It went on another van")
    expect becomes_true(15s, () => not driver.is_visible("SAL-9"))
  })
}
