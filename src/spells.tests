import test_tabs { BrowserTab, css, open_blank_tab }
import server/scenarios { anonymous, move_clock, wait }
import ./account { sign_in_by_form, signed_in }
import ./decisions
import ./depot { having_read, open_depot, sheet_of }
import ./lot { clock, warm }
import ./main { play }

with scenarios

test "a driver reports only on lots that they carried, and an admin or a visitor on none" {
  play(() => {
    team = open_depot()
    report = Server.spells.record("L-1", warm(clock(6, 0), clock(6, 30)))
    team.dev.send(report)
    expect team.mia.send(report) fails e and e.kind is :not_found
    expect signed_in("admin").send(report) fails e and e.kind is :forbidden
    expect anonymous().send(report) fails e and e.kind is :signed_out
  })
}

test "a driver can't end, correct or withdraw someone else's spell, but dock staff can" {
  play(() => {
    team = open_depot()
    (running, ended) = (warm(clock(8, 0), none), warm(clock(8, 0), clock(8, 5)))
    team.ines.send(Server.spells.record("L-1", running))
    correction = Server.spells.correct("L-1", 1, Edit.of(running, ended), "It was quick")
    withdrawal = Server.spells.withdraw("L-1", 1, Seen.of(running), "No")
    expect team.dev.send(Server.spells.end("L-1", 1)) fails e and e.kind is :forbidden
    expect team.dev.send(correction) fails e and e.kind is :forbidden
    expect team.dev.send(withdrawal) fails e and e.kind is :forbidden
    expect team.omar.send(correction) == ended
  })
}

test "a driver can't undo someone else's correction, even once it has been put back" {
  play(() => {
    team = open_depot(allowance: 60)
    (reported, logged) = (warm(clock(6, 0), clock(6, 20)), warm(clock(6, 0), clock(7, 30)))
    team.dev.send(Server.spells.record("L-1", reported))
    _ = team.ines.send(Server.spells.correct("L-1", 1, Edit.of(reported, logged), "The logger"))

    putting_back = Server.spells.correct("L-1", 1, Edit.of(logged, reported), "It was quick")
    expect team.dev.send(putting_back) fails e
      and e.message == "Ines corrected this spell, so you can't correct or withdraw it."
    expect team.dev.send(Server.spells.withdraw("L-1", 1, Seen.of(logged), "No")) fails e
      and e.kind is :forbidden
    expect sheet_of(team.ines, "L-1").entries.size == 3 and team.used() == [90]
    expect team.ines.send(Server.decisions.release(having_read(3), "")) fails e
      and e.message.contains("30 min over its allowance")

    team.dev.send(Server.spells.record("L-1", warm(clock(8, 0), clock(8, 5))))
    expect team.used() == [95]
    _ = team.omar.send(putting_back)
    expect team.used() == [25]
    expect team.dev.send(Server.spells.correct("L-1", 1, Edit.of(reported, logged), "Oops")) fails e
      and e.message == "Omar corrected this spell, so you can't correct or withdraw it."
  })
}

test "a driver can end a spell that someone else corrected, and correct one that they only ended" {
  play(() => {
    (team, running) = (open_depot(allowance: 60), warm(clock(8, 30), none))
    team.register("L-2", "Truck 7", driver_id: team.dev_id)
    for code in ["L-1", "L-2"] { team.dev.send(Server.spells.record(code, running)) }

    earlier = Edit.of(running, warm(clock(8, 20), none))
    _ = team.ines.send(Server.spells.correct("L-1", 1, earlier, "The logger"))
    team.dev.send(Server.spells.end("L-1", 1))
    expect team.used() == [40, 30]

    team.omar.send(Server.spells.end("L-2", 1))
    expect team.used() == [40, 30]
    later = Edit.of(warm(clock(8, 30), clock(9, 0)), warm(clock(8, 35), clock(9, 0)))
    _ = team.dev.send(Server.spells.correct("L-2", 1, later, "Misread"))
    expect team.used() == [40, 25]
  })
}

test "a spell that can't have happened is refused, as a report or as a correction" {
  play(() => {
    (team, saved) = (open_depot(), warm(clock(6, 0), clock(6, 30)))
    team.dev.send(Server.spells.record("L-1", saved))
    mistakes = [
      (warm(clock(9, 2), none), "The start of the spell is in the future."),
      (warm(clock(8, 0), clock(9, 2)), "The end of the spell is in the future."),
      (warm(clock(8, 0), clock(8, 0) + 30s), "at least a minute"),
      (warm(clock(8, 0), clock(7, 0)), "at least a minute"),
      (warm(Moment.epoch(), clock(7, 0)), "too long ago"),
      (Spell { ..saved, peak: 112.0 }, "Enter a temperature"),
    ]

    for (mistake, words) in mistakes {
      expect team.dev.send(Server.spells.record("L-1", mistake)) fails e
        and e.message.contains(words)
      correction = Server.spells.correct("L-1", 1, Edit.of(saved, mistake), "Oops")
      expect team.dev.send(correction) fails e and e.message.contains(words)
    }
  })
}

test "a spell isn't ended while the server's clock is before its start" {
  play(() => {
    team = open_depot()
    (from, set_back) = each((clock(8, 40), 30m), (clock(9, 1), 0m))
    team.dev.send(Server.spells.record("L-1", warm(from, none)))
    move_clock(-set_back)
    expect team.dev.send(Server.spells.end("L-1", 1)) fails e and e.message.contains("hasn't begun")

    move_clock(set_back + 1m)
    team.dev.send(Server.spells.end("L-1", 1))
    expect sheet_of(team.ines, "L-1").summary.spells == [warm(from, max(from + 1m, clock(9, 1)))]
  })
}

test "an amendment from a screen that's out of date is refused" {
  play(() => {
    team = open_depot()
    (running, ended) = (warm(clock(8, 0), none), warm(clock(8, 0), clock(9, 0)))
    team.dev.send(Server.spells.record("L-1", running))
    team.omar.send(Server.spells.end("L-1", 1))

    expect team.dev.send(Server.spells.end("L-1", 1)) fails e
      and e.message == "That spell has already been ended."
    earlier = Edit.of(running, warm(clock(7, 0), none))
    expect team.dev.send(Server.spells.correct("L-1", 1, earlier, "Oops")) fails e
      and e.code == "changed_elsewhere"
    expect team.dev.send(Server.spells.withdraw("L-1", 1, Seen.of(running), "Oops")) fails e
      and e.code == "changed_elsewhere"
    expect team.dev.send(Server.spells.correct("L-1", 1, Edit.of(ended, ended), "Same")) fails e
      and e.message == "You haven't changed anything."

    team.dev.send(Server.spells.withdraw("L-1", 1, Seen.of(ended), "Wrong lot"))
    expect team.omar.send(Server.spells.correct("L-1", 1, Edit.of(ended, running), "Oops")) fails e
      and e.message == "That spell has been withdrawn."
  })
}

// ## Through the page

pub fn fill_in_report(tab: BrowserTab, from: Str, until: Str) {
  tab.click("Report a spell")
  tab.type("Out of cold from", "2027-03-01T{from}")
  tab.type("Back in cold at", "2027-03-01T{until}")
  tab.type("What happened", "Doors open")
}

test "a driver reports a spell, corrects it and withdraws it" with test_tabs {
  play(() => {
    tab = open_depot().dev.open_tab("/lots/L-1")
    expect tab.is_visible("No spells have been recorded.")
    fill_in_report(tab, "06:00", "06:40")
    tab.type("Highest temperature, if taken (°C)", "6.5")
    expect tab.is_visible("That's 40 min.")
    tab.click("Record")
    expect tab.texts(css(".time-left")) == ["1 h 20 min left"]
    expect tab.is_visible("Doors open · reached 6.5 °C")

    tab.click("Correct spell 1")
    tab.type("Out of cold from", "2027-02-28T06:00")
    tab.type("Reason", "It was the day before")
    tab.click("Save the correction")
    expect tab.texts(css(".changes dd"))
      == ["Mar 1, 2027, 6:00 AM → Feb 28, 2027, 6:00 AM", "40 min → 24 h 40 min"]

    tab.click("Withdraw spell 1")
    tab.type("Reason", " ")
    tab.click("Withdraw it")
    expect tab.is_visible("Say why, in up to 500 characters.")
    tab.type("Reason", "Wrong lot")
    tab.click("Withdraw it")
    expect tab.texts(css(".time-left")) == ["2 h left"] and tab.count(css(".history li")) == 4
  })
}

test "the dock starts the clock and stops it, and a driver gets no buttons for that"
    with test_tabs {
  play(() => {
    team = open_depot()
    tab = team.omar.open_tab("/lots/L-1")
    tab.click("Out of cold now")
    tab.type("What happened", "Relabeling")
    tab.click("Record")
    wait(12m)
    expect tab.count(css(".spell-buttons")) == 1
    driver = team.dev.open_tab("/lots/L-1")
    expect driver.is_visible("Out of cold since 9:00 AM")
    expect driver.count(css(".spell-buttons, .running-spell button")) == 0

    tab.click("Back in cold, spell 1")
    tab.click("Yes, it's back in cold")
    wait(5m)
    expect tab.texts(css(".period")) == ["9:00 AM to 9:12 AM"]
    expect tab.texts(css(".time-left")) == ["1 h 48 min left"]
  })
}

test "a driver is told who corrected their spell, and is only offered to end it" with test_tabs {
  play(() => {
    (team, running) = (open_depot(), warm(clock(8, 30), none))
    for spell in [warm(clock(6, 0), clock(6, 5)), running] {
      team.dev.send(Server.spells.record("L-1", spell))
    }

    earlier = Edit.of(running, warm(clock(8, 20), none))
    _ = team.ines.send(Server.spells.correct("L-1", 2, earlier, "The logger"))
    (driver, dock) = (team.dev.open_tab("/lots/L-1"), team.omar.open_tab("/lots/L-1"))
    expect not driver.is_visible("Correct spell 2") and not driver.is_visible("Withdraw spell 2")
    expect driver.texts(css(".overruled"))
      == ["Ines corrected this spell, so you can't correct or withdraw it."]
    expect driver.is_visible("Correct spell 1") and driver.is_visible("Withdraw spell 1")
    expect dock.count(css(".spell-buttons")) == 2 and dock.count(css(".overruled")) == 0

    driver.click("Back in cold, spell 2")
    driver.click("Yes, it's back in cold")
    expect driver.texts(css(".length")) == ["5 min", "40 min"]
    expect driver.count(css(".spell-buttons")) == 1
  })
}

test "times are typed in the device's zone, and a mistake keeps what was typed" with test_tabs {
  play(() => {
    team = open_depot()
    tab = open_blank_tab()
    tab.set_time_zone("Asia/Tokyo")
    tab.visit("/lots/L-1")
    sign_in_by_form(tab, "dev", "a-password")
    fill_in_report(tab, "17:00", "18:30")
    tab.click("Record")
    expect tab.is_visible("The end of the spell is in the future. Check its date and time.")
    tab.type("Back in cold at", "2027-03-01T17:30")
    tab.click("Record")
    expect sheet_of(team.ines, "L-1").summary.spells
      == [warm(clock(8, 0), clock(8, 30), cause: "Doors open")]
  })
}

test "a spell is recorded once, whatever the network does" with test_tabs {
  play(() => {
    team = open_depot()
    tab = team.dev.open_tab("/lots/L-1")
    fill_in_report(tab, "06:00", "06:40")
    tab.set_network(each(:lost_request(1), :lost_reply(1), :repeat(5s)))
    tab.click("Record")
    wait(45s)
    expect sheet_of(team.ines, "L-1").spells.size == 1 and tab.count(css("dialog")) == 0
  })
}
