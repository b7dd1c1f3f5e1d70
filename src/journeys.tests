import server/scenarios
import ./account { signed_in }
import ./depot { open_depot }
import ./lot { clock }
import ./main { play }
import ./people { invited }

with scenarios

test "two lots can't share a code, whatever its case" {
  play(() => {
    team = open_depot()
    leg = NewLeg { place: "Bay 1", since: clock(8, 0) }
    expect team.omar.send(Server.journeys.register("l-2", team.salmon_id, "", leg)) == "L-2"
    expect team.register("l-1") fails e and e.message == "L-1 is already registered."
  })
}

test "neither a driver nor an admin can register or move a lot" {
  play(() => {
    team = open_depot()
    leg = NewLeg { place: "Van 2", since: clock(8, 0), driver_id: team.mia_id }
    for person in [copy team.dev, copy team.mia, signed_in("admin")] {
      expect person.send(Server.journeys.register("L-2", team.salmon_id, "", leg)) fails e
        and e.kind is :forbidden
      expect person.send(Server.journeys.add_leg("L-1", leg)) fails e and e.kind is :forbidden
      expect person.send(Server.journeys.withdraw_leg("L-1", 1, "No")) fails e
        and e.kind is :forbidden
    }
  })
}

test "a leg has to have begun, and can only name a driver who works here" {
  play(() => {
    team = open_depot()
    later = NewLeg { place: "Van 2", since: clock(9, 30) }
    expect team.omar.send(Server.journeys.add_leg("L-1", later)) fails e
      and e.message.contains("in the future")

    signed_in("admin").send(Server.people.set_disabled(team.mia_id, true))
    expect team.omar.send(Server.journeys.drivers()).map(driver => driver.name) == ["Dev"]
    for driver_id in [copy team.mia_id, invited("Lena", :dock).1, "nobody"] {
      leg = NewLeg { place: "Van 2", since: clock(8, 0), driver_id }
      expect team.omar.send(Server.journeys.add_leg("L-1", leg)) fails e and e.field == "driver_id"
    }
  })
}

test "a leg is only withdrawn once" {
  play(() => {
    team = open_depot()
    withdrawal = Server.journeys.withdraw_leg("L-1", 1, "Wrong truck")
    team.omar.send(withdrawal)
    expect team.ines.send(withdrawal) fails e
      and e.message == "That leg is no longer part of the journey."
  })
}
