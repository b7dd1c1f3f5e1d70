import calls { Edit, Seen }
import tasks
import test_tabs { BrowserTab, css }
import server/scenarios { anonymous, kill, start, wait }
import ../share/product { Product }
import ../share/spell { Spell, used_minutes }
import ./account { signed_in }
import ./depot { Depot, having_read, released_rooms, sheet_of, six_released }
import ./incidents
import ./journeys { NewLeg }
import ./lot { clock, trip, warm }
import ./main { play }
import ./people { invited }
import ./release_again { confirm, open_dialog, read_list, rows, told }
import ./spells
import ./sheet
import ./goods { salmon }
import ./incident_sheet

with scenarios

fn listed(team: Depot, id: Str) -> List<Text> {
  team.ines.send(Server.incident_releases.held_lots(id)).map(it => it.summary.code)
}

test "the list has only lots that are back on hold, and that this incident has changed" {
  play(() => {
    team = released_rooms()
    team.register("L-5", "Room A")
    (room_a, room_b) = (team.report(trip(10)), team.report(trip(10), place: "Room B"))
    expect listed(team, room_a) == ["L-1", "L-2", "L-3"] and listed(team, room_b) == ["L-4"]

    team.release("L-2")
    team.reject("L-3")
    expect listed(team, room_a) == ["L-1"]

    // It's on hold for a spell of its own, and she has already signed for its share.
    team.omar.send(Server.spells.record("L-2", warm(clock(7, 0), clock(7, 5))))
    expect listed(team, room_a) == ["L-1"]
    team.correct(room_a, trip(10), trip(15))
    expect listed(team, room_a) == ["L-1", "L-2"]
    expect listed(team, "no-such") fails e and e.kind is :not_found
  })
}

test "a share has changed even if a leg changed it, or it has since gone or been put back" {
  play(() => {
    team = released_rooms()
    id = team.report(trip(10))
    for code in ["L-1", "L-2", "L-3"] { team.release(code) }
    team.move("L-1", "Room B", clock(5, 30))
    team.move("L-2", "Room B", clock(8, 0))
    team.move("L-4", "Room A", clock(6, 5))
    expect listed(team, id) == ["L-1", "L-4"]

    team.correct(id, trip(10), trip(20))
    team.correct(id, trip(20), trip(10))
    expect listed(team, id) == ["L-1", "L-2", "L-3", "L-4"]
  })
}

// ## Releasing

fn changed(code: Str) -> Stay {
  Stay { code, why: "This lot's entries changed while you were reading, so it wasn't released." }
}

test "each lot gets an ordinary release, and nothing else gets an entry" {
  play(() => {
    team = released_rooms()
    id = team.report(trip(10))
    expect team.entry_counts() == [3, 4, 4, 2]
    expect confirm(team, id, read_list(team, id), note: "Probes read 2 °C")
      == Outcome { released: ["L-1", "L-2", "L-3"] }
    expect team.entry_counts() == [4, 5, 5, 2] and team.standings().all(it => it is :released)
    for (code, used) in [("L-1", 10), ("L-2", 40), ("L-3", 55)] {
      signature = sheet_of(team.ines, code).signature else panic("it isn't signed")
      expect (signature.by, signature.note, signature.used) == ("Ines", "Probes read 2 °C", used)
      expect signature.at.round_down(1m) == clock(9, 0)
    }

    for (entry_number, used) in [(3, 30), (5, 40)] {
      signed = team.ines.send(Server.sheet.as_signed("L-2", entry_number))
      expect used_minutes(signed.summary.spells, clock(9, 0)) == used
    }

    expect team.ines.send(Server.incident_sheet.current(id)).entries.size == 1
    expect listed(team, id).is_empty()
  })
}

test "a lot that's over its allowance or still out of cold doesn't stop the rest" {
  play(() => {
    team = released_rooms()
    id = team.report(trip(30))
    team.omar.send(Server.spells.record("L-1", warm(clock(8, 55), none)))
    expect confirm(team, id, read_list(team, id)) == Outcome {
      released: ["L-2"],
      stayed: [
        Stay { code: "L-1", why: "This lot is still out of cold, so it can't be released yet." },
        Stay {
          code: "L-3",
          why: "This lot is 15 min over its allowance, so it can't be released.",
        },
      ],
    }

    expect team.entry_counts() == [4, 5, 4, 2]
  })
}

test "naming other lots in the request doesn't release them" {
  play(() => {
    team = released_rooms()
    team.register("L-5", "Room A")
    (id, _) = (team.report(trip(10)), team.report(trip(10), place: "Room B"))
    team.release("L-2")
    team.reject("L-3")
    var readings = Map.of(
      ["L-1", "L-2", "L-3", "L-4", "L-5"],
      code => (Text(code), Int(sheet_of(team.ines, code).entries.size)),
    )
    readings["L-6"] = 1

    expect confirm(team, id, readings) == Outcome { released: ["L-1"] }
    expect team.standings() == [:released, :released, :rejected, :back_on_hold, :undecided]
    expect team.entry_counts() == [4, 5, 5, 3, 2]
    expect confirm(team, "no-such", readings) fails e and e.kind is :not_found
  })
}

test "a lot that has had any entry since she read the list isn't released" {
  play(() => {
    team = released_rooms()
    id = team.report(trip(10))
    readings = read_list(team, id)
    team.move("L-2", "Bay 1", clock(8, 0))
    team.reject("L-3")
    team.move("L-4", "Room A", clock(6, 5))
    expect confirm(team, id, readings)
      == Outcome { released: ["L-1"], stayed: [changed("L-2"), changed("L-4")], decided: ["L-3"] }
    expect team.entry_counts() == [4, 5, 5, 3]

    // The same request can't sign for a later change, or sign twice.
    expect confirm(team, id, readings).decided == ["L-1", "L-3"]
    team.correct(id, trip(10), trip(15))
    expect confirm(team, id, readings).stayed == [changed("L-1"), changed("L-2"), changed("L-4")]
    expect team.standings() == [:back_on_hold, :back_on_hold, :rejected, :back_on_hold]
  })
}

test "only a quality lead gets the list or releases it, even on a driver's own incident" {
  play(() => {
    (team, admin, (former, former_id)) =
      (released_rooms(), signed_in("admin"), invited("Ada", :lead))
    admin.send(Server.people.set_role(former_id, :dock))
    team.move("L-4", "Truck 7", clock(5, 30), driver_id: team.dev_id)
    for id in [team.report(trip(10)), team.dev.send(Server.incidents.report(trip(10), "Truck 7"))] {
      request = Server.incident_releases.release(id, read_list(team, id), "")
      for person in [copy team.omar, copy admin, copy team.dev, copy former] {
        expect person.send(request) fails e
          and e.message == "Only a quality lead can release or reject a lot."
        expect person.send(Server.incident_releases.held_lots(id)) fails e and e.kind is :forbidden
      }

      expect anonymous().send(request) fails e and e.kind is :signed_out
    }

    expect team.entry_counts() == [3, 4, 4, 4]
  })
}

test "if two leads and a late report race, no lot is signed twice or for a spell that nobody read" {
  play(() => {
    (team, (ada, _)) = (released_rooms(), invited("Ada", :lead))
    id = team.report(trip(10))
    request = Server.incident_releases.release(id, read_list(team, id), "")
    late = Server.spells.record("L-2", warm(clock(7, 0), clock(7, 5)))
    simulate(only: [], () => {
      released = tasks
        .map_index(3, i => match i {
          0 => team.ines.send(request).released
          1 => ada.send(request).released
          else => {
            team.omar.send(late)
            List<Text>()
          }
        })
        .flat_map(codes => codes)

      was_in_time = released.has("L-2")
      expect released.size == 2 + Int(was_in_time)
      expect team.entry_counts() == [4, 5 + Int(was_in_time), 5, 2]
      expect team.standings() == [:released, :back_on_hold, :released, :released]
    })
  })
}

test "through crashes and failing disks, all of the lots are released or none" {
  set_time_limit(2m)
  play(() => {
    team = released_rooms()
    id = team.report(trip(10))
    request = Server.incident_releases.release(id, read_list(team, id), "")
    same_call = team.ines.with_header("idempotency-key", "release-again")
    _ = simulate(() => same_call.post_call(request))
    counts = team.entry_counts()
    expect counts == [3, 4, 4, 2] or counts == [4, 5, 5, 2]

    // Sent again, it's saved just once, and lasts.
    expect same_call.send(request) == Outcome { released: ["L-1", "L-2", "L-3"] }
    kill()
    start([])
    expect team.entry_counts() == [4, 5, 5, 2]
  })
}

// ## Through the page

test "she releases three lots with one note, and again after a correction" with test_tabs {
  set_time_limit(2m)
  play(() => {
    team = released_rooms()
    id = team.report(trip(10))
    tab = open_dialog(team, id)
    expect tab.texts(css(".release-offer h2, dialog h2"))
      == ["3 lots are back on hold", "Release 3 lots again?"]
    expect rows(tab) == [
      "L-1 | Salmon | 0 min | 10 min | 50 min left | Will be released",
      "L-2 | Salmon | 30 min | 40 min | 20 min left | Will be released",
      "L-3 | Salmon | 45 min | 55 min | 5 min left | Will be released",
    ]
    tab.type("Note, if any", "Probes read 2 °C")
    tab.set_network(each(:ok, :lost_reply(1), :repeat(5s)))
    tab.click("Sign and release")
    wait(45s)
    expect told(tab) == ["3 lots were released"] and team.entry_counts() == [4, 5, 5, 2]
    expect sheet_of(team.ines, "L-3").signature?.note == "Probes read 2 °C"
    expect not tab.is_visible("Release again") and tab.count(css("dialog")) == 0

    tab.set_network(:ok)
    team.correct(id, trip(10), trip(20))
    wait(15s)
    expect team.standings() == [:back_on_hold, :back_on_hold, :back_on_hold, :released]
    tab.click("Release again")
    expect told(tab).is_empty()
      and rows(tab) == [
        "L-1 | Salmon | 10 min | 20 min | 40 min left | Will be released",
        "L-2 | Salmon | 40 min | 50 min | 10 min left | Will be released",
        "L-3 | Salmon | 55 min | 1 h 5 min | 5 min over | Stays on hold. {over_by(5)}",
      ]
  })
}

fn over_by(minutes: Int) -> Text {
  "This lot is {minutes} min over its allowance, so it can't be released."
}

test "a lot that's over is listed as staying on hold, and is named afterwards" with test_tabs {
  play(() => {
    team = released_rooms()
    tab = open_dialog(team, team.report(trip(30)))
    staying = "L-3 | Salmon | 45 min | 1 h 15 min | 15 min over | Stays on hold. {over_by(15)}"
    expect tab.texts(css("dialog :is(h2, .alert)"))
      == ["Release 2 lots again?", "1 lot stays on hold."]
    expect rows(tab) == [
      "L-1 | Salmon | 0 min | 30 min | 30 min left | Will be released",
      "L-2 | Salmon | 30 min | 1 h | 0 min left | Will be released",
      staying,
    ]
    tab.click("Sign and release")
    expect told(tab) == ["2 lots were released", "L-3 stayed on hold. {over_by(15)}"]
    expect team.entry_counts() == [4, 5, 4, 2]

    tab.click("Release again")
    expect rows(tab) == [staying] and tab.is_disabled("Sign and release")
  })
}

test "she can't confirm while the incident is running, and can once it has ended" with test_tabs {
  play(() => {
    team = released_rooms()
    id = team.report(warm(clock(8, 50), none))
    tab = open_dialog(team, id)
    staying = "Stays on hold. This lot is still out of cold, so it can't be released yet."
    expect tab.is_disabled("Sign and release")
      and rows(tab) == [
        "L-1 | Salmon | 0 min | 10 min | 50 min left | {staying}",
        "L-2 | Salmon | 30 min | 40 min | 20 min left | {staying}",
        "L-3 | Salmon | 45 min | 55 min | 5 min left | {staying}",
      ]
    tab.click("Cancel")
    team.omar.send(Server.incidents.end(id))
    tab.click("Release again")
    tab.click("Sign and release")
    expect told(tab) == ["3 lots were released"]
    expect ["L-1", "L-2", "L-3"].filter_map(code => sheet_of(team.ines, code).signature?.used)
      == [10, 40, 55]
  })
}

test "a false alarm's lots are released again once it's withdrawn, with no note" with test_tabs {
  play(() => {
    team = released_rooms()
    id = team.report(trip(90))
    team.omar.send(Server.incidents.withdraw(id, Seen.of(trip(90)), "Faulty sensor"))
    tab = open_dialog(team, id)
    expect rows(tab) == [
      "L-1 | Salmon | 0 min | 0 min | 1 h left | Will be released",
      "L-2 | Salmon | 30 min | 30 min | 30 min left | Will be released",
      "L-3 | Salmon | 45 min | 45 min | 15 min left | Will be released",
    ]
    tab.click("Sign and release")
    expect told(tab) == ["3 lots were released"] and team.standings().all(it => it is :released)
  })
}

test "lots that are decided, were never released or are held by another incident are left alone"
    with test_tabs {
  play(() => {
    team = released_rooms()
    team.register("L-5", "Room A")
    (id, _) = (team.report(trip(10)), team.report(trip(10), place: "Room B"))
    team.release("L-2")
    team.reject("L-3")
    tab = open_dialog(team, id)
    expect rows(tab) == ["L-1 | Salmon | 0 min | 10 min | 50 min left | Will be released"]
    tab.click("Sign and release")
    expect told(tab) == ["1 lot was released"] and team.entry_counts() == [4, 5, 5, 3, 2]
    expect team.standings() == [:released, :released, :rejected, :back_on_hold, :undecided]
  })
}

test "only a quality lead has the button" with test_tabs {
  play(() => {
    team = released_rooms()
    team.move("L-1", "Room A", clock(5, 30), driver_id: team.dev_id)
    id = team.dev.send(Server.incidents.report(trip(10), "Room A"))
    expect team.ines.open_tab("/incidents/{id}").is_visible("Release again")
    for person in [copy team.omar, signed_in("admin"), copy team.dev] {
      tab = person.open_tab("/incidents/{id}")
      expect tab.is_visible("Incident at Room A") and not tab.is_visible("Release again")
    }
  })
}

test "she doesn't sign for what comes behind her dialog, or overtakes her press" with test_tabs {
  play(() => {
    (team, is_after_press) = (released_rooms(), each(false, true))
    tab = open_dialog(team, team.report(trip(10)))
    if is_after_press {
      tab.set_network(:late_request(3s))
      tab.click("Sign and release")
    }

    team.omar.send(Server.spells.record("L-2", warm(clock(7, 0), clock(7, 5))))
    team.reject("L-3")
    team.move("L-4", "Room A", clock(6, 5))
    wait(15s)
    if not is_after_press { tab.click("Sign and release") }
    expect told(tab) == [
      "1 lot was released",
      "L-2 stayed on hold. {changed("L-2").why}",
      "L-4 stayed on hold. {changed("L-4").why}",
      "Already released or rejected, and left alone: L-3.",
    ]
    expect team.standings() == [:released, :back_on_hold, :rejected, :back_on_hold]
  })
}

test "each of the three tables of lots colors the time left alike" with test_tabs {
  play(() => {
    team = six_released()
    team.omar.send(Server.spells.record("L-3", warm(clock(5, 0), clock(5, 1))))
    team.release("L-3")
    id = team.report(trip(44))
    for (tab, table) in [
      (team.ines.open_tab("/lots?sort=code"), "tbody"),
      (team.ines.open_tab("/incidents/{id}"), ".warmed-lots"),
      (open_dialog(team, id), "dialog"),
    ] {
      expect tab.texts(css("{table} .level-ample .time-left"))[0] == "16 min left"
      expect tab.texts(css("{table} .level-nearly_spent .time-left")) == ["15 min left"]
      expect tab.texts(css("{table} .level-exceeded .time-left")) == ["34 min over"]
    }
  })
}

test "a long list with the longest names fits a phone, and scrolls to its last lot" with test_tabs {
  set_time_limit(5m)
  play(() => {
    team = released_rooms()
    long_id =
      team.ines.send(Server.goods.add(Product { ..salmon, name: "W".repeat(80), allowance: 5 }))
    last = "W".repeat(24)
    _ = team.omar.send(Server.journeys.register(last, long_id, "", NewLeg {
      place: "Room A",
      since: clock(5, 0),
    }))

    team.release(last)
    for number in 10..46 {
      team.register("M-{number}", "Room A")
      team.release("M-{number}")
    }

    tab = open_dialog(team, team.report(trip(10)))
    for (width, height) in [(1440, 900), (770, 900), (360, 740)] {
      tab.resize(width, height)
      for _ in 0..3 { tab.scroll_by(css(".held-lots"), 0.0, 20_000.0) }
      expect rows(tab).last()?.starts_with(last) == true
      expect not tab.overflows_horizontally(
        css("html, dialog, .held-lots, .held-lots tbody :is(td, th)")
      )
      button = tab.bounding_box("Sign and release")
      expect button.y + button.height < F64(height)
    }

    tab.click("Sign and release")
    expect told(tab) == ["39 lots were released", "{last} stayed on hold. {over_by(5)}"]
    expect not tab.overflows_horizontally(css("html, .banner"))
  })
}

// ## Other changes since the release

const changed_otherwise = "Another spell or share on this lot has changed since its release. It has to be signed on its own screen."

// L-1 gets a spell inside the incident's minutes, and a correction brings L-2 within its allowance.
fn report_with_late_entries(team: Depot) -> (Text, Spell) {
  id = team.report(trip(20))
  late = Spell { ..trip(10), cause: "Left by the heater, seal broken", peak: 31.0 }
  team.omar.send(Server.spells.record("L-1", late))
  shorter = Edit.of(warm(clock(5, 0), clock(5, 50)), warm(clock(5, 0), clock(5, 35)))
  _ = team.omar.send(Server.spells.correct("L-2", 1, shorter, "From the logger"))
  (id, late)
}

test "a request for a lot whose own spells have changed doesn't release it" {
  play(() => {
    team = six_released()
    (id, late) = report_with_late_entries(team)
    if each(false, true) {
      team.omar.send(Server.spells.withdraw("L-1", 1, Seen.of(late), "Wrong lot"))
    }

    expect confirm(team, id, read_list(team, id)) == Outcome {
      released: ["L-3"],
      stayed: ["L-1", "L-2"].map(code => Stay { code, why: changed_otherwise }),
    }

    for (code, used) in [("L-1", 20), ("L-2", 55)] {
      team.release(code)
      expect sheet_of(team.ines, code).signature?.used == used
    }
  })
}

test "a lot whose own spells have changed is listed as staying on hold" with test_tabs {
  play(() => {
    team = six_released()
    tab = open_dialog(team, report_with_late_entries(team).0)
    expect rows(tab) == [
      "L-1 | Salmon | 0 min | 20 min | 40 min left | Stays on hold. {changed_otherwise}",
      "L-2 | Salmon | 50 min | 55 min | 5 min left | Stays on hold. {changed_otherwise}",
      "L-3 | Salmon | 0 min | 20 min | 40 min left | Will be released",
    ]
    tab.click("Sign and release")
    expect team.standings()
      == [:back_on_hold, :back_on_hold, :released, :released, :released, :released]
  })
}

test "a leg is shown and doesn't hold a lot, but another incident's share does" with test_tabs {
  play(() => {
    team = six_released()
    room_a = team.report(warm(clock(8, 40), none))
    team.move("L-1", "Room B", clock(8, 50))
    team.move("L-3", "Room C", clock(8, 50))
    room_c = team.report(warm(clock(8, 55), clock(9, 0)), place: "Room C")
    team.omar.send(Server.incidents.end(room_a))
    tab = open_dialog(team, room_a)
    staying = "L-3 | Salmon | 0 min | 15 min | 45 min left | Stays on hold. {changed_otherwise} Omar added a leg: Room C · From 8:50 AM"
    expect rows(tab) == [
      "L-1 | Salmon | 0 min | 10 min | 50 min left | Will be released Omar added a leg: Room B · From 8:50 AM",
      "L-2 | Salmon | 50 min | 1 h 10 min | 10 min over | Stays on hold. {over_by(10)}",
      staying,
    ]
    tab.click("Sign and release")
    expect team.standings()
      == [:released, :back_on_hold, :back_on_hold, :released, :released, :released]

    tab.visit("/incidents/{room_c}")
    tab.click("Release again")
    expect rows(tab) == [staying] and tab.is_disabled("Sign and release")
  })
}

test "a row gives each leg that was added or withdrawn since the last release, and no other"
    with test_tabs {
  play(() => {
    team = six_released()
    team.move("L-1", "Bay 1", clock(7, 0))
    id = team.report(trip(10))
    team.release("L-1")
    team.correct(id, trip(10), trip(15))
    team.move("L-1", "Truck 7", clock(8, 0), driver_id: team.dev_id)
    for number in [2, 3] {
      team.ines.send(Server.journeys.withdraw_leg("L-1", number, "Wrong"))
    }

    tab = open_dialog(team, id)
    expect tab.texts(css("dialog .leg-change")) == [
      "Omar added a leg: Truck 7 · From 8:00 AM, carried by Dev",
      "Ines withdrew a leg: Bay 1 · From 7:00 AM",
      "Ines withdrew a leg: Truck 7 · From 8:00 AM, carried by Dev",
    ]
    tab.click("Sign and release")
    expect sheet_of(team.ines, "L-1").summary.standing is :released
  })
}
