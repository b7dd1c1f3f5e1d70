import calls { Edit, Seen }
import tasks
import test_tabs { BrowserTab, css }
import extra/data_table { Query }
import server/scenarios { anonymous, kill, move_clock, start, wait }
import ../share/spell { used_minutes }
import ./account { signed_in }
import ./decisions
import ./depot { Depot, having_read, open_rooms, sheet_of }
import ./incident_sheet
import ./journeys { NewLeg }
import ./lot { clock, failure, warm }
import ./main { play }
import ./people { invited }
import ./sheet { Sheet }
import ./spells

with scenarios

fn marked_entries(team: Depot) -> List<Int> {
  team.sheets().map(shown => shown.entries.count(it => it.is_unsigned))
}

test "one report warms each lot that was there, and holds just those" {
  play(() => {
    team = open_rooms()
    team.omar.send(Server.spells.record("L-1", warm(clock(6, 40), clock(7, 0))))
    team.release_all()
    _ = team.omar.send(Server.incidents.report(failure(), "Room A"))
    expect team.used() == [60, 20, 20, 0]
    expect team.standings() == [:back_on_hold, :back_on_hold, :back_on_hold, :released]
    expect marked_entries(team) == [1, 1, 1, 0] and team.entry_counts() == [4, 4, 4, 2]

    signed = team.ines.send(Server.sheet.as_signed("L-1", 3))
    expect signed.signature?.used == 20 and used_minutes(signed.summary.spells, clock(9, 0)) == 20
    team.release("L-1")
    expect sheet_of(team.ines, "L-1").entries.last()?.what is some(:decided(it)) and it.used == 60
  })
}

test "a correction or a withdrawal reaches just the lots whose shares it changes" {
  play(() => {
    team = open_rooms()
    id = team.omar.send(Server.incidents.report(failure(), "Room A"))
    team.release_all()
    logged = Spell { ..failure(), until: clock(7, 10) }
    _ = team.ines.send(Server.incidents.correct(id, Edit.of(failure(), logged), "From the logger"))
    expect team.used() == [70, 20, 40, 0] and team.entry_counts() == [4, 4, 5, 2]
    expect team.standings() == [:back_on_hold, :released, :back_on_hold, :released]
    expect team.release("L-1") fails e and e.message.contains("10 min over its allowance")

    // A share has no number, so the calls for one lot can't reach it.
    for number in [0, 1] {
      expect team.ines.send(
        Server.spells.correct("L-1", number, Edit.of(logged, failure()), "No")
      ) fails e and e.kind is :not_found
      expect team.ines.send(Server.spells.withdraw("L-1", number, Seen.of(logged), "No")) fails e
        and e.kind is :not_found
    }

    earlier = team.sheets().map(shown => shown.entries)
    team.omar.send(Server.incidents.withdraw(id, Seen.of(logged), "It was Room B"))
    expect team.used() == [0, 0, 0, 0] and team.entry_counts() == [5, 5, 6, 2]
    expect team.standings() == [:back_on_hold, :back_on_hold, :back_on_hold, :released]
    for i, code in team.codes() {
      expect sheet_of(team.ines, code).entries[..earlier[i].size] == earlier[i]
    }
  })
}

test "a new cause or temperature changes a share, but other seconds of the same minutes don't" {
  play(() => {
    team = open_rooms()
    id = team.omar.send(Server.incidents.report(failure(), "Room A"))
    (corrected, counts) = each(
      (Spell { ..failure(), cause: "Door open" }, [3, 4, 4, 1]),
      (Spell { ..failure(), peak: 9.5 }, [3, 4, 4, 1]),
      (Spell { ..failure(), from: clock(6, 0) + 30s }, [2, 3, 3, 1]),
    )
    _ = team.omar.send(Server.incidents.correct(id, Edit.of(failure(), corrected), "Looked"))
    expect team.entry_counts() == counts
  })
}

test "a lot is out of cold while it's at a running incident's place" {
  play(() => {
    team = open_rooms()
    id = team.omar.send(Server.incidents.report(warm(clock(8, 30), none), "Room A"))
    expect team.used() == [30, 0, 30, 0]
    for code in ["L-1", "L-3"] {
      expect team.release(code) fails e and e.message.contains("still out of cold")
    }

    expect team.omar.send(Server.spells.end("L-1", 1)) fails e and e.kind is :not_found
    team.move("L-3", "Room B", clock(8, 45))
    team.release("L-3")
    wait(10m)
    team.omar.send(Server.incidents.end(id))
    wait(5m)
    expect team.used() == [40, 0, 15, 0] and team.entry_counts() == [3, 2, 5, 1]
    team.release("L-1")
    expect team.standings() == [:released, :undecided, :released, :undecided]
  })
}

test "shares follow a lot's registration and its legs" {
  play(() => {
    team = open_rooms()
    _ = team.omar.send(Server.incidents.report(failure(), "Room A"))
    team.release_all()
    leg = NewLeg { place: "Room A", since: clock(6, 10) }
    _ = team.omar.send(Server.journeys.register("L-5", team.salmon_id, "", leg))
    team.move("L-4", "Room A", clock(6, 45))
    team.omar.send(Server.journeys.withdraw_leg("L-2", 2, "It stayed"))
    team.move("L-1", "Room B", clock(8, 0))
    expect team.used() == [50, 50, 20, 5, 40] and marked_entries(team) == [0, 1, 0, 1, 0]
    expect team.standings() == [:released, :back_on_hold, :released, :back_on_hold, :undecided]

    team.move("L-1", "Bay 2", clock(6, 10))
    expect team.used()[0] == 10 and team.standings()[0] is :back_on_hold
    team.move("L-1", "Room A", clock(6, 40))
    expect team.used()[0] == 20

    // It's the same minutes, though they're now on two legs.
    team.move("L-3", "ROOM A", clock(6, 40))
    expect team.standings()[2] is :released
  })
}

test "a driver's incident covers only their legs, and stops being theirs once it's corrected" {
  play(() => {
    team = open_rooms()
    (reported, logged) = (warm(clock(6, 0), clock(7, 0)), warm(clock(6, 0), clock(7, 10)))
    id = team.dev.send(Server.incidents.report(reported, "Truck 7"))
    expect team.used() == [0, 40, 30, 0]
    correction = Server.incidents.correct(id, Edit.of(reported, logged), "From the logger")
    expect team.mia.send(correction) fails e and e.kind is :not_found
    _ = team.ines.send(correction)
    expect team.used() == [0, 50, 30, 0]

    expect team.dev.send(Server.incidents.correct(id, Edit.of(logged, reported), "No")) fails e
      and e.message == "Ines corrected this incident, so you can't correct or withdraw it."
    expect team.dev.send(Server.incidents.withdraw(id, Seen.of(logged), "No")) fails e
      and e.kind is :forbidden

    report = Server.incidents.report(reported, "Truck 7")
    expect signed_in("admin").send(report) fails e and e.kind is :forbidden
    expect anonymous().send(report) fails e and e.kind is :signed_out
  })
}

test "a driver can end their incident after someone else has corrected it" {
  play(() => {
    (team, running) = (open_rooms(), warm(clock(8, 30), none))
    id = team.dev.send(Server.incidents.report(running, "Truck 7"))
    earlier = Edit.of(running, warm(clock(8, 20), none))
    _ = team.ines.send(Server.incidents.correct(id, earlier, "From the logger"))
    team.dev.send(Server.incidents.end(id))
    expect sheet_of(team.ines, "L-2").summary.spells == [warm(clock(8, 20), clock(9, 0))]
  })
}

test "someone who has become a driver can't amend what they reported for a whole place" {
  play(() => {
    (team, running) = (open_rooms(), warm(clock(8, 30), none))
    (lena, lena_id) = invited("Lena", :dock)
    id = lena.send(Server.incidents.report(running, "Room A"))
    signed_in("admin").send(Server.people.set_role(lena_id, :driver))
    expect lena.send(Server.incidents.end(id)) fails e and e.kind is :forbidden
    expect lena.send(Server.incidents.correct(id, Edit.of(running, failure()), "No")) fails e
      and e.kind is :forbidden
    expect lena.send(Server.incidents.withdraw(id, Seen.of(running), "No")) fails e
      and e.kind is :forbidden
  })
}

test "a share stops a signature that hasn't seen it, and an incident may come before its legs" {
  play(() => {
    team = open_rooms()
    _ = team.omar.send(Server.incidents.report(warm(clock(6, 20), clock(6, 30)), "Room A"))
    expect team.used() == [10, 0, 0, 0] and team.entry_counts() == [2, 2, 2, 1]
    expect team.ines.send(Server.decisions.release(having_read(1), "")) fails e
      and e.message.contains("changed while you were reading")
    team.ines.send(Server.decisions.release(having_read(2, code: "L-2"), ""))

    _ = team.omar.send(Server.incidents.report(warm(clock(7, 0), clock(7, 25)), "Room Z"))
    team.move("L-4", "ROOMZ", clock(7, 10))
    expect team.used() == [10, 0, 0, 15]
  })
}

test "an incident follows a spell's rules on times, and on screens that are out of date" {
  play(() => {
    (team, running) = (open_rooms(), warm(clock(8, 40), none))
    id = team.omar.send(Server.incidents.report(running, "Room A"))
    for (mistake, words) in [
      (warm(clock(9, 2), none), "The start of the incident is in the future."),
      (warm(clock(8, 0), clock(9, 2)), "The end of the incident is in the future."),
      (warm(clock(8, 0), clock(8, 0) + 30s), "at least a minute"),
      (warm(Moment.epoch(), clock(7, 0)), "too long ago"),
      (Spell { ..running, peak: 112.0 }, "Enter a temperature"),
    ] {
      expect team.omar.send(Server.incidents.report(mistake, "Room A")) fails e
        and e.message.contains(words)
      expect team.omar.send(Server.incidents.correct(id, Edit.of(running, mistake), "Oops")) fails e
        and e.message.contains(words)
    }

    move_clock(-30m)
    expect team.omar.send(Server.incidents.end(id)) fails e and e.message.contains("hasn't begun")
    move_clock(30m)
    team.omar.send(Server.incidents.end(id))
    expect team.omar.send(Server.incidents.end(id)) fails e
      and e.message == "That incident has already been ended."

    ended = warm(clock(8, 40), clock(9, 0))
    expect team.omar.send(Server.incidents.correct(id, Edit.of(running, failure()), "Oops")) fails e
      and e.code == "changed_elsewhere"
    expect team.omar.send(Server.incidents.withdraw(id, Seen.of(running), "Oops")) fails e
      and e.code == "changed_elsewhere"
    expect team.omar.send(Server.incidents.correct(id, Edit.of(ended, ended), "Same")) fails e
      and e.message == "You haven't changed anything."
    team.omar.send(Server.incidents.withdraw(id, Seen.of(ended), "Wrong room"))
    expect team.omar.send(Server.incidents.correct(id, Edit.of(ended, running), "Oops")) fails e
      and e.message == "That incident has been withdrawn."
  })
}

test "one lot at its author's limit refuses a whole action, apart from ending" {
  set_time_limit(2m)
  play(() => {
    (team, brief) = (open_rooms(), warm(clock(5, 0), clock(5, 1)))
    for _ in 0..98 { team.omar.send(Server.spells.record("L-3", brief)) }
    expect team.omar.send(Server.incidents.report(failure(), "Room A")) fails e
      and e.message
        == "Nothing was saved. You've made 100 entries on L-3 in 24 hours. Ask a colleague to enter this one."
    expect team.entry_counts() == [1, 2, 100, 1]
    expect team.ines.send(Server.incident_sheet.page(Query {})).total == 0

    running = warm(clock(8, 30), none)
    id = team.ines.send(Server.incidents.report(running, "Room A"))
    expect team.omar.send(Server.incidents.withdraw(id, Seen.of(running), "No")) fails e
      and e.message.contains("100 entries on L-3")
    team.omar.send(Server.incidents.end(id))
    share = warm(clock(8, 30), clock(9, 0))
    expect ["L-1", "L-3"].all(code => sheet_of(team.ines, code).summary.spells.last() == share)

    // L-3 hadn't come yet, so this doesn't change it.
    _ = team.omar.send(Server.incidents.report(warm(clock(6, 0), clock(6, 30)), "Room A"))
    expect team.entry_counts() == [4, 3, 102, 1]
  })
}

test "each action counts once on a lot, however many shares it changes" {
  set_time_limit(2m)
  play(() => {
    team = open_rooms()
    report = Server.incidents.report(failure(), "Room B")
    for _ in 0..3 { _ = team.omar.send(report) }
    team.move("L-1", "Room B", clock(6, 0))
    for _ in 0..98 { _ = team.omar.send(report) }
    expect team.omar.send(report) fails e and e.message.contains("100 entries on L-1")
  })
}

test "if a report races a leg and a release, the lot gets its share and isn't left released" {
  play(() => {
    team = open_rooms()
    simulate(only: [], () => {
      leg = NewLeg { place: "Room A", since: clock(6, 45) }
      statuses = tasks.map_index(3, i => match i {
        0 => team.ines.post_call(Server.decisions.release(having_read(1), "")).status()
        1 => team.omar.post_call(Server.journeys.add_leg("L-4", leg)).status()
        else => team.omar.post_call(Server.incidents.report(failure(), "Room A")).status()
      })

      expect team.used() == [50, 20, 20, 5]
      expect sheet_of(team.ines, "L-1").summary.standing
        == if statuses[0] < 300 { :back_on_hold } else { :undecided }
    })
  })
}

test "through crashes and failing disks, an incident is saved with all of its shares or none" {
  set_time_limit(2m)
  play(() => {
    team = open_rooms()
    _ = simulate(() => team.omar.post_call(Server.incidents.report(failure(), "Room A")))
    kill()
    start([])
    listed = team.ines.send(Server.incident_sheet.page(Query {})).total
    expect listed <= 1 and team.used() == [50, 20, 20, 0].map(minutes => minutes * listed)
  })
}

// ## Through the page

pub fn fill_in_incident(tab: BrowserTab, place: Str, from: Str, until: Str?) {
  tab.click("Report an incident")
  tab.type("Vehicle or place", place)
  tab.type("Out of cold from", "2027-03-01T{from}")
  if until is some(time) { tab.type("Back in cold at", "2027-03-01T{time}") }
  tab.type("What happened", "Chiller failed")
}

test "the form lists the lots that an incident would warm, and saves it once" with test_tabs {
  play(() => {
    team = open_rooms()
    team.release("L-2")
    expect not signed_in("admin").open_tab("/incidents").is_visible("Report an incident")
    tab = team.omar.open_tab("/incidents")
    fill_in_incident(tab, "Room A", "06:00", "06:50")
    expect tab.texts(css(".preview li span")) == ["L-1", "50 min", "L-2", "20 min", "L-3", "20 min"]
    expect tab.texts(css(".preview small")) == ["Salmon", "Salmon · goes back on hold", "Salmon"]
    expect team.used() == [0, 0, 0, 0]

    tab.set_network(each(:ok, :lost_reply(1), :repeat(5s)))
    tab.click("Report it")
    wait(45s)
    expect tab.texts(css("h1")) == ["Incident at Room A"]
    expect team.used() == [50, 20, 20, 0] and team.entry_counts() == [2, 4, 3, 1]
  })
}

test "the form warns if no lot was there, and still saves" with test_tabs {
  play(() => {
    team = open_rooms()
    (person, place, warning) = each(
      (copy team.omar, "Room Z", "No lot was there at that time."),
      (copy team.mia, "Room Z", "You had no lot there at that time."),
      (copy team.mia, "Truck 7", "You had no lot there at that time."),
    )

    tab = person.open_tab("/incidents")
    fill_in_incident(tab, place, "07:00", "07:25")
    expect tab.texts(css(".preview")) == [
      "{warning} Check the place and the times. You can still report it, and it will reach any leg that's entered later.",
    ]
    tab.click("Report it")
    expect tab.is_visible("No lot has a share of this incident.")
  })
}

test "the dock reports a driver's incident again for the whole place" with test_tabs {
  play(() => {
    team = open_rooms()
    id = team.dev.send(Server.incidents.report(warm(clock(6, 0), clock(7, 0)), "Truck 7"))
    tab = team.omar.open_tab("/incidents/{id}")
    tab.click("Report for the whole place")
    expect tab.texts(css(".preview li span")) == ["L-2", "40 min", "L-3", "30 min", "L-4", "1 h"]
    tab.click("Report it")
    expect team.used() == [0, 40, 30, 60] and tab.count(css("dialog")) == 0
  })
}

test "the control room shows a running incident, with Back in cold for those who may end it"
    with test_tabs {
  set_time_limit(2m)
  play(() => {
    team = open_rooms()
    (dock, admin, driver) =
      (team.omar.open_tab("/incidents"), signed_in("admin").open_tab("/"), team.dev.open_tab("/"))
    fill_in_incident(dock, "Room A", "08:30", none)
    dock.click("Report it")
    dock.click("Control room")
    wait(10m)
    for tab in [copy dock, copy admin] {
      expect tab.texts(css(".running-incident h2")) == ["Room A has been out of cold since 8:30 AM"]
      expect tab.texts(css(".lot-card:has(.running) :is(h3, .time-left)"))
        == ["L-1", "20 min left", "L-3", "20 min left"]
    }

    expect not admin.is_visible("Back in cold, Room A")
      and driver.count(css(".running-incident")) == 0
    dock.click("Back in cold, Room A")
    dock.click("Yes, it's back in cold")
    wait(5m)
    expect dock.count(css(".running-incident, .running")) == 0 and team.used() == [40, 0, 40, 0]
  })
}

test "an incident is corrected and withdrawn from its screen, but not by an overruled driver"
    with test_tabs {
  play(() => {
    team = open_rooms()
    id = team.dev.send(Server.incidents.report(warm(clock(6, 0), clock(7, 0)), "Truck 7"))
    (lead, driver) = (team.ines.open_tab("/incidents/{id}"), team.dev.open_tab("/incidents/{id}"))
    expect driver.is_visible("Correct the incident") and driver.is_visible("Withdraw the incident")
    lead.click("Correct the incident")
    lead.type("Back in cold at", "2027-03-01T07:10")
    lead.type("Reason", "From the logger")
    lead.click("Save the correction")
    expect lead.texts(css(".share")) == ["50 min", "30 min", "1 h 10 min"]

    driver.reload()
    expect driver.count(css(".spell-buttons")) == 0
    expect driver.is_visible("Ines corrected this incident, so you can't correct or withdraw it.")

    lead.click("Withdraw the incident")
    lead.type("Reason", "Another truck")
    lead.click("Withdraw it")
    expect lead.is_visible("6:00 AM to 7:10 AM · Withdrawn")
      and lead.count(css(".spell-buttons, .share")) == 0
    expect team.used() == [0, 0, 0, 0]
  })
}
