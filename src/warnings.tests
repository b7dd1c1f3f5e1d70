import calls { Edit, Seen }
import test_tabs { BrowserTab, becomes_true, css }
import server/scenarios { TestClient, wait }
import ../share/product { Product }
import ./account { signed_in }
import ./depot { Depot, sheet_of, six_released }
import ./goods { salmon }
import ./incidents
import ./lot { clock, trip, warm }
import ./main { play }
import ./people
import ./release_again { confirm, open_dialog, read_list, rows, told }
import ./spells

with scenarios, test_tabs

// Each card that has a warning, as its code and then its warnings.
fn warnings_on_cards(tab: BrowserTab) -> List<Text> {
  tab.texts(css(".lot-card:has(.lot-warning) :is(h3, .lot-warning)"))
}

fn warned_cards(person: TestClient) -> List<Text> { warnings_on_cards(person.open_tab("/")) }

fn warnings_in(tab: BrowserTab, part: Str) -> List<Text> { tab.texts(css("{part} .lot-warning")) }

// ## Minutes that aren't counted

fn uncounted(length: Str) -> Text { "{length} of a driver's incident isn't counted on this lot." }

test "a lot that a driver's incident missed says so to all but drivers, and can still be released" {
  set_time_limit(2m)
  play(() => {
    (team, spell) = (six_released(), warm(clock(6, 0), clock(7, 40)))
    id = team.dev.send(Server.incidents.report(spell, "Truck 7"))
    expect team.used() == [0, 50, 0, 100, 0, 0]
    for code in ["L-5", "L-6"] {
      shown = sheet_of(team.ines, code)
      expect shown.summary.standing is :released and shown.entries.size == 2
    }

    warning = uncounted("1 h 40 min")
    for person in [copy team.ines, copy team.omar, signed_in("admin")] {
      expect warned_cards(person) == ["L-5", warning, "L-6", warning]
      tab = person.open_tab("/lots/L-5")
      expect warnings_in(tab, "main") == [warning]
      tab.click("Incident at Truck 7")
      expect tab.address() == "/incidents/{id}"
    }

    expect warned_cards(team.mia).is_empty()
    expect warnings_in(team.mia.open_tab("/lots/L-5"), "main").is_empty()
    expect warnings_in(team.ines.open_tab("/lots/L-5/signed/2"), "main").is_empty()

    team.omar.send(Server.spells.record("L-6", warm(clock(6, 0), clock(6, 30))))
    tab = team.ines.open_tab("/lots/L-6")
    tab.click("Reject")
    expect warnings_in(tab, "dialog") == [uncounted("1 h 10 min")]
    tab.click("Cancel")
    tab.click("Release")
    expect warnings_in(tab, "dialog") == [uncounted("1 h 10 min")]
    tab.click("Sign and release")
    shown = sheet_of(team.ines, "L-6")
    expect shown.summary.standing is :released and shown.signature?.used == 30

    team.dev.send(Server.incidents.withdraw(id, Seen.of(spell), "Another truck"))
    expect warned_cards(team.ines).is_empty()
    expect becomes_true(5s, () => warnings_in(tab, "main").is_empty())
  })
}

test "a driver's correction behind Release again keeps the other lots on that truck on hold" {
  set_time_limit(2m)
  play(() => {
    (team, longer) = (six_released(), warm(clock(6, 0), clock(7, 30)))
    devs = team.dev.send(Server.incidents.report(trip(10), "Truck 7"))
    omars = team.report(trip(10), place: "Truck 7")
    expect team.used() == [0, 50, 0, 10, 10, 10] and warned_cards(team.ines).is_empty()
    tab = open_dialog(team, omars)
    _ = team.dev.send(Server.incidents.correct(devs, Edit.of(trip(10), longer), "Misread"))
    wait(5s)
    tab.click("Sign and release")
    warning = uncounted("1 h 20 min")
    expect told(tab) == [
      "0 lots were released",
      "L-4 stayed on hold. This lot's entries changed while you were reading, so it wasn't released.",
      "L-5 stayed on hold. {warning} It has to be signed on its own screen.",
      "L-6 stayed on hold. {warning} It has to be signed on its own screen.",
    ]
    expect warned_cards(team.ines) == ["L-5", warning, "L-6", warning]
    tab.click("Release again")
    expect tab.is_disabled("Sign and release")
      and rows(tab)[1]
        == "L-5 | Salmon | 0 min | 10 min | 50 min left | Stays on hold. {warning} It has to be signed on its own screen."

    team.correct(omars, trip(10), longer)
    expect warned_cards(team.ines).is_empty() and team.used() == [0, 50, 0, 90, 90, 90]
  })
}

test "a lot that was listed as staying on hold does, even if its warning goes behind the dialog" {
  play(() => {
    team = six_released()
    team.move("L-1", "Truck 7", clock(5, 30))
    team.move("L-1", "Room A", clock(6, 10))
    devs = team.dev.send(Server.incidents.report(trip(10), "Truck 7"))
    tab = open_dialog(team, team.report(warm(clock(7, 0), clock(7, 5))))
    team.dev.send(Server.incidents.withdraw(devs, Seen.of(trip(10)), "Another truck"))
    wait(5s)
    expect tab.is_visible("Release 2 lots again?")
    tab.click("Sign and release")
    expect told(tab) == [
      "2 lots were released",
      "L-1 stayed on hold. It was listed as staying on hold, so you didn't sign for it.",
    ]
  })
}

test "a minute that two incidents miss is warned of once, and a running one keeps adding" {
  set_time_limit(2m)
  play(() => {
    team = six_released()
    team.move("L-5", "Room A", clock(8, 45))
    team.omar.send(Server.spells.record("L-6", warm(clock(6, 0), clock(6, 30))))
    _ = team.dev.send(Server.incidents.report(trip(10), "Truck 7"))
    _ = team.dev.send(Server.incidents.report(warm(clock(8, 40), none), "truck7"))
    _ = team.mia.send(Server.incidents.report(warm(clock(8, 30), clock(8, 50)), "TRUCK 7"))
    tab = team.ines.open_tab("/lots/L-6")
    expect warnings_in(tab, "main") == [uncounted("30 min")]
    expect tab.texts(css(".warning-box li"))
      == ["Incident at truck7, reported by Dev", "Incident at TRUCK 7, reported by Mia"]

    wait(5m + 5s)
    expect warnings_in(tab, "main") == [uncounted("35 min")]
    expect warned_cards(team.omar)
      == ["L-4", uncounted("10 min"), "L-6", uncounted("35 min"), "L-5", uncounted("10 min")]
  })
}

test "a lot stays on hold while a driver's incident is running there, with no minute missed yet" {
  play(() => {
    (team, running) = (six_released(), warm(clock(8, 40), none))
    _ = team.dev.send(Server.incidents.report(running, "Room A"))
    id = team.report(running)
    team.omar.send(Server.incidents.end(id))
    expect confirm(team, id, read_list(team, id)).stayed[0].why
      == "A driver's incident is still running where this lot is. It has to be signed on its own screen."
    wait(1m)
    expect warnings_in(team.ines.open_tab("/lots/L-1"), "main") == [uncounted("1 min")]
  })
}

test "a card that's left open keeps counting, until a running spell covers the new minutes" {
  set_time_limit(2m)
  play(() => {
    team = six_released()
    _ = team.dev.send(Server.incidents.report(warm(clock(8, 40), none), "Truck 7"))
    tab = team.ines.open_tab("/")
    expect warnings_on_cards(tab) == ["L-5", uncounted("20 min"), "L-6", uncounted("20 min")]
    wait(10m + 5s)
    expect warnings_on_cards(tab) == ["L-5", uncounted("30 min"), "L-6", uncounted("30 min")]
    team.omar.send(Server.spells.record("L-6", warm(clock(8, 55), none)))
    wait(10m)
    expect warnings_on_cards(tab) == ["L-6", uncounted("15 min"), "L-5", uncounted("40 min")]
  })
}

test "a warning doesn't bring a lot back to the control room, and isn't on its signature" {
  play(() => {
    team = six_released()
    wait(49h)
    _ = team.dev.send(Server.incidents.report(trip(40), "Truck 7"))
    tab = team.ines.open_tab("/")
    expect tab.texts(css(".lot-card h3")) == ["L-4"]
    tab.visit("/lots/L-6")
    expect tab.texts(css(".banner h2")) == ["Released"]
    expect warnings_in(tab, "main") == [uncounted("40 min")]
    tab.visit("/lots/L-6/signed/2")
    expect tab.is_visible("What Ines saw") and warnings_in(tab, "main").is_empty()
  })
}

test "a driver's incident still misses other lots once he's dock staff, and he's then warned" {
  play(() => {
    team = six_released()
    id = team.dev.send(Server.incidents.report(trip(10), "Truck 7"))
    signed_in("admin").send(Server.people.set_role(team.dev_id, :dock))
    _ = team.dev.send(Server.incidents.correct(id, Edit.of(trip(10), trip(30)), "Misread"))
    expect team.used() == [0, 50, 0, 30, 0, 0]
    expect warned_cards(team.dev) == ["L-5", uncounted("30 min"), "L-6", uncounted("30 min")]
  })
}

// ## An allowance that's more than its goods'

const generous = "This lot is allowed 10 h, but its goods now allow 1 h."

fn change_salmon(team: Depot, name: Str, allowance: Int) {
  was = team.ines.send(Server.goods.list()).first_where(it => it.id == team.salmon_id)?.product
  change = Edit.of(was else panic("it's gone"), Product { ..salmon, name, allowance })
  _ = team.ines.send(Server.goods.update(team.salmon_id, change))
}

// L-7 is registered in Room B while Salmon is allowed 600 minutes, which is then put back to 60.
fn with_mistyped_lot() -> Depot {
  team = six_released()
  change_salmon(team, "Salmon", 600)
  team.register("L-7", "Room B")
  change_salmon(team, "Salmon", 60)
  team
}

test "a lot that's allowed more than its goods shows both figures to all but drivers" {
  set_time_limit(2m)
  play(() => {
    team = with_mistyped_lot()
    team.move("L-7", "Truck 7", clock(8, 0), driver_id: team.dev_id)
    for person in [copy team.ines, copy team.omar, signed_in("admin")] {
      expect warned_cards(person) == ["L-7", generous]
      expect warnings_in(person.open_tab("/lots/L-7"), "main") == [generous]
    }

    expect warned_cards(team.dev).is_empty()
    expect warnings_in(team.dev.open_tab("/lots/L-7"), "main").is_empty()

    tab = team.ines.open_tab("/lots/L-7")
    tab.click("Reject")
    expect warnings_in(tab, "dialog") == [generous]
    tab.click("Cancel")
    tab.click("Release")
    expect warnings_in(tab, "dialog") == [generous]
    tab.click("Sign and release")
    expect sheet_of(team.ines, "L-7").summary.standing is :released

    // The other lots are now allowed less than their goods, which needs no warning.
    change_salmon(team, "Salmon", 600)
    expect warned_cards(team.ines).is_empty()
  })
}

test "Release again leaves a lot on hold once it has used more than its goods now allow" {
  set_time_limit(2m)
  play(() => {
    (team, hour) = (with_mistyped_lot(), warm(clock(5, 0), clock(6, 0)))
    team.release("L-7")
    id = team.report(hour, place: "Room B")
    tab = open_dialog(team, id)
    expect rows(tab) == ["L-7 | Salmon | 0 min | 1 h | 9 h left | Will be released {generous}"]
    tab.click("Sign and release")
    expect sheet_of(team.ines, "L-7").signature?.used == 60

    team.correct(id, hour, warm(clock(5, 0), clock(8, 10)))
    why = "This lot is allowed 10 h, but has used more than the 1 h that its goods now allow. It has to be signed on its own screen."
    expect confirm(team, id, read_list(team, id)).stayed.map(it => (it.code, it.why))
      == [("L-7", why)]
    tab.reload()
    tab.click("Release again")
    expect rows(tab) == ["L-7 | Salmon | 1 h | 3 h 10 min | 6 h 50 min left | Stays on hold. {why}"]
      and tab.is_disabled("Sign and release")

    tab.visit("/lots/L-7")
    tab.click("Release")
    expect tab.is_visible("You're signing on 5 entries, with 3 h 10 min used of 10 h.")
    tab.click("Sign and release")
    expect sheet_of(team.ines, "L-7").summary.standing is :released
  })
}

test "a lot that stays on hold gives each reason in order, unless it's over its own allowance" {
  play(() => {
    team = six_released()
    _ = team.dev.send(Server.incidents.report(warm(clock(7, 0), clock(7, 15)), "Room A"))
    id = team.report(trip(20))
    for code in ["L-1", "L-2"] {
      team.omar.send(Server.spells.record(code, warm(clock(8, 0), clock(8, 5))))
    }

    change_salmon(team, "Salmon", 20)
    changed = "Another spell or share on this lot has changed since its release."
    outrun = "This lot is allowed 1 h, but has used more than the 20 min that its goods now allow."
    own_screen = "It has to be signed on its own screen."
    reasons: List<Text> = [
      "{changed} {uncounted("15 min")} {outrun} {own_screen}",
      "This lot is 15 min over its allowance, so it can't be released.",
      "{uncounted("15 min")} {own_screen}",
    ]

    expect rows(open_dialog(team, id)) == [
      "L-1 | Salmon | 0 min | 25 min | 35 min left | Stays on hold. {reasons[0]}",
      "L-2 | Salmon | 50 min | 1 h 15 min | 15 min over | Stays on hold. {reasons[1]}",
      "L-3 | Salmon | 0 min | 20 min | 40 min left | Stays on hold. {reasons[2]}",
    ]
    expect confirm(team, id, read_list(team, id)).stayed.map(it => it.why) == reasons
  })
}

test "a lot's goods are whichever have its name now, however that's spelled" {
  play(() => {
    team = with_mistyped_lot()
    change_salmon(team, "SAL MON", 60)
    expect warned_cards(team.ines) == ["L-7", generous]
    change_salmon(team, "Trout", 60)
    expect warned_cards(team.ines).is_empty()
    _ = team.ines.send(Server.goods.add(Product { ..salmon, allowance: 60 }))
    expect warned_cards(team.ines) == ["L-7", generous]
  })
}
