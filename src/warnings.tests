import calls { Edit, Seen }
import test_tabs { BrowserTab, becomes_true, css }
import server/scenarios { TestClient, wait }
import ./account { signed_in }
import ./incident_releases { confirm, correct, open_dialog, read_list, report, rows, told, trip }
import ./incidents { move, sheet_of, six_released, used }
import ./lot { clock, warm }
import ./main { play }
import ./spells

with scenarios, test_tabs

// Each card that has a warning, as its code and then its warnings.
fn warned_cards(person: TestClient) -> List<Text> {
  person.open_tab("/").texts(css(".lot-card:has(.lot-warning) :is(h3, .lot-warning)"))
}

fn warnings_in(tab: BrowserTab, part: Str) -> List<Text> { tab.texts(css("{part} .lot-warning")) }

// ## Minutes that aren't counted

fn uncounted(length: Str) -> Text { "{length} of a driver's incident isn't counted on this lot." }

test "a lot that a driver's incident missed says so to all but drivers, and can still be released" {
  set_time_limit(2m)
  play(() => {
    (team, spell) = (six_released(), warm(clock(6, 0), clock(7, 40)))
    id = team.dev.send(Server.incidents.report(spell, "Truck 7"))
    expect used(team) == [0, 50, 0, 100, 0, 0]
    for code in ["L-5", "L-6"] {
      shown = sheet_of(team, code)
      expect shown.summary.standing is :released and shown.entries.size == 2
    }

    warning = uncounted("1 h 40 min")
    for person in [copy team.ines, copy team.omar, signed_in("admin")] {
      expect warned_cards(person) == ["L-5", warning, "L-6", warning]
      tab = person.open_tab("/lots/L-5")
      expect warnings_in(tab, "main") == [warning]
      tab.click("Incident at Truck 7")
      expect tab.address() == "/incidents/{id}"
    }

    expect warned_cards(team.mia).is_empty()
    expect warnings_in(team.mia.open_tab("/lots/L-5"), "main").is_empty()
    expect warnings_in(team.ines.open_tab("/lots/L-5/signed/2"), "main").is_empty()

    team.omar.send(Server.spells.record("L-6", warm(clock(6, 0), clock(6, 30))))
    tab = team.ines.open_tab("/lots/L-6")
    tab.click("Reject")
    expect warnings_in(tab, "dialog") == [uncounted("1 h 10 min")]
    tab.click("Cancel")
    tab.click("Release")
    expect warnings_in(tab, "dialog") == [uncounted("1 h 10 min")]
    tab.click("Sign and release")
    shown = sheet_of(team, "L-6")
    expect shown.summary.standing is :released and shown.signature?.used == 30

    team.dev.send(Server.incidents.withdraw(id, Seen.of(spell), "Another truck"))
    expect warned_cards(team.ines).is_empty()
    expect becomes_true(5s, () => warnings_in(tab, "main").is_empty())
  })
}

test "a driver's correction behind Release again keeps the other lots on that truck on hold" {
  set_time_limit(2m)
  play(() => {
    (team, longer) = (six_released(), warm(clock(6, 0), clock(7, 30)))
    devs = team.dev.send(Server.incidents.report(trip(10), "Truck 7"))
    omars = report(team, trip(10), place: "Truck 7")
    expect used(team) == [0, 50, 0, 10, 10, 10] and warned_cards(team.ines).is_empty()
    tab = open_dialog(team, omars)
    _ = team.dev.send(Server.incidents.correct(devs, Edit.of(trip(10), longer), "Misread"))
    wait(5s)
    tab.click("Sign and release")
    warning = uncounted("1 h 20 min")
    expect told(tab) == [
      "0 lots were released",
      "L-4 stayed on hold. This lot's entries changed while you were reading, so it wasn't released.",
      "L-5 stayed on hold. {warning} It has to be signed on its own screen.",
      "L-6 stayed on hold. {warning} It has to be signed on its own screen.",
    ]
    expect warned_cards(team.ines) == ["L-5", warning, "L-6", warning]
    tab.click("Release again")
    expect tab.is_disabled("Sign and release")
      and rows(tab)[1]
        == "L-5 | Salmon | 0 min | 10 min | 50 min left | Stays on hold. {warning} It has to be signed on its own screen."

    correct(team, omars, trip(10), longer)
    expect warned_cards(team.ines).is_empty() and used(team) == [0, 50, 0, 90, 90, 90]
  })
}

test "a lot that was listed as staying on hold does, even if its warning goes behind the dialog" {
  play(() => {
    team = six_released()
    move(team, "L-1", "Truck 7", clock(5, 30))
    move(team, "L-1", "Room A", clock(6, 10))
    devs = team.dev.send(Server.incidents.report(trip(10), "Truck 7"))
    tab = open_dialog(team, report(team, warm(clock(7, 0), clock(7, 5))))
    team.dev.send(Server.incidents.withdraw(devs, Seen.of(trip(10)), "Another truck"))
    wait(5s)
    expect tab.is_visible("Release 2 lots again?")
    tab.click("Sign and release")
    expect told(tab) == [
      "2 lots were released",
      "L-1 stayed on hold. It was listed as staying on hold, so you didn't sign for it.",
    ]
  })
}

test "a minute that two incidents miss is warned of once, and a running one keeps adding" {
  set_time_limit(2m)
  play(() => {
    team = six_released()
    move(team, "L-5", "Room A", clock(8, 45))
    team.omar.send(Server.spells.record("L-6", warm(clock(6, 0), clock(6, 30))))
    _ = team.dev.send(Server.incidents.report(trip(10), "Truck 7"))
    _ = team.dev.send(Server.incidents.report(warm(clock(8, 40), none), "truck7"))
    _ = team.mia.send(Server.incidents.report(warm(clock(8, 30), clock(8, 50)), "TRUCK 7"))
    tab = team.ines.open_tab("/lots/L-6")
    expect warnings_in(tab, "main") == [uncounted("30 min")]
    expect tab.texts(css(".warning-box li"))
      == ["Incident at truck7, reported by Dev", "Incident at TRUCK 7, reported by Mia"]

    wait(5m + 5s)
    expect warnings_in(tab, "main") == [uncounted("35 min")]
    expect warned_cards(team.omar)
      == ["L-4", uncounted("10 min"), "L-6", uncounted("35 min"), "L-5", uncounted("10 min")]
  })
}

test "a lot stays on hold while a driver's incident is running there, with no minute missed yet" {
  play(() => {
    (team, running) = (six_released(), warm(clock(8, 40), none))
    _ = team.dev.send(Server.incidents.report(running, "Room A"))
    id = report(team, running)
    team.omar.send(Server.incidents.end(id))
    expect confirm(team, id, read_list(team, id)).stayed[0].why
      == "A driver's incident is still running where this lot is. It has to be signed on its own screen."
    wait(1m)
    expect warnings_in(team.ines.open_tab("/lots/L-1"), "main") == [uncounted("1 min")]
  })
}
