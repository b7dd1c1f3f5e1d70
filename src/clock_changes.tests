// A change of the clocks mustn't shorten a spell. In London they went back from 02:00 to 01:00 on
// 25 October 2026, and forward from 01:00 to 02:00 on 29 March.
import test_tabs { BrowserTab, css, open_blank_tab }
import time
import server/scenarios { move_clock }
import ./account { sign_in_by_form }
import ./depot { open_depot, sheet_of }
import ./lot { clock, warm }
import ./main { play }
import ./spells

with scenarios, test_tabs

const which_start = "That time came twice. It went out"
const which_end = "That time came twice. It came back"

fn utc(text: Str) -> Moment { time.parse("{text}:00Z") else panic("that isn't a time") }

fn open_lot_in(zone: Str) -> BrowserTab {
  tab = open_blank_tab()
  tab.set_time_zone(zone)
  tab.visit("/lots/L-1")
  sign_in_by_form(tab, "dev", "a-password")
  tab
}

fn type_report(tab: BrowserTab, from: Str, until: Str) {
  tab.click("Report a spell")
  tab.type("Out of cold from", from)
  tab.type("Back in cold at", until)
  tab.type("What happened", "On the bay")
}

fn save_correction(tab: BrowserTab) {
  tab.type("Reason", "Read the logger")
  tab.click("Save the correction")
}

test "a spell that's typed across a change counts the time that passed, and if in doubt the most" {
  (zone, day, from, until, length) = each(
    ("Europe/London", "2026-10-25", "00:30", "02:30", "3 h"),
    ("Europe/London", "2026-10-25", "00:50", "01:00", "1 h 10 min"),
    ("Europe/London", "2026-10-25", "01:59", "02:00", "1 h 1 min"),
    ("Europe/London", "2026-10-25", "01:40", "01:10", "30 min"),
    ("Europe/London", "2026-10-25", "00:10", "00:59", "49 min"),
    ("Europe/London", "2026-03-29", "00:59", "02:00", "1 min"),
    ("America/New_York", "2026-11-01", "01:10", "01:20", "1 h 10 min"),
    ("America/Santiago", "2026-04-04", "22:50", "23:10", "1 h 20 min"),
    ("Australia/Lord_Howe", "2026-04-05", "01:20", "01:40", "50 min"),
  )

  play(() => {
    _ = open_depot()
    tab = open_lot_in(zone)
    type_report(tab, "{day}T{from}", "{day}T{until}")
    expect tab.is_visible("That's {length}.")
    tab.click("Record")
    expect tab.texts(css(".spells .length")) == [length]
  })
}

test "the person can say which of the two times they meant" {
  play(() => {
    team = open_depot()
    tab = open_lot_in("Europe/London")
    for (question, answer) in [(which_end, "before"), (which_start, "after")] {
      type_report(tab, "2026-10-25T01:10", "2026-10-25T01:20")
      tab.type(question, "{answer} the clocks went back")
      tab.click("Record")
    }

    expect sheet_of(team.ines, "L-1").summary.spells == [
      warm(utc("2026-10-25T00:10"), utc("2026-10-25T00:20")),
      warm(utc("2026-10-25T01:10"), utc("2026-10-25T01:20")),
    ]
  })
}

test "a correction doesn't lose the hour that came twice" {
  play(() => {
    (team, from, until) = (open_depot(), utc("2026-10-25T00:40"), utc("2026-10-25T01:50"))
    team.dev.send(Server.spells.record("L-1", warm(from, until)))
    tab = open_lot_in("Europe/London")
    tab.click("Correct spell 1")
    tab.type("What happened", "In the yard")
    save_correction(tab)
    expect sheet_of(team.ines, "L-1").summary.spells == [warm(from, until, cause: "In the yard")]

    tab.click("Correct spell 1")
    tab.type("Back in cold at", "2026-10-25T01:55")
    save_correction(tab)
    expect sheet_of(team.ines, "L-1").summary.spells
      == [warm(from, until + 5m, cause: "In the yard")]
  })
}

test "a correction from one of the two times to the other shows in the history" {
  play(() => {
    spell = warm(utc("2026-10-24T23:40"), utc("2026-10-25T01:10"))
    open_depot().dev.send(Server.spells.record("L-1", spell))
    tab = open_lot_in("Europe/London")
    expect tab.texts(css(".period"))
      == ["Oct 25, 2026, 12:40 AM to 1:10 AM (after the clocks went back)"]
    tab.click("Correct spell 1")
    tab.type(which_end, "before the clocks went back")
    save_correction(tab)
    expect tab.texts(css(".changes del, .changes ins")) == [
      "Oct 25, 2026, 1:10 AM (after the clocks went back)",
      "Oct 25, 2026, 1:10 AM (before the clocks went back)",
      "1 h 30 min",
      "30 min",
    ]
  })
}

test "an end isn't taken for the second of two times until that has come" {
  play(() => {
    move_clock(utc("2027-10-31T00:30") - clock(9, 0))
    _ = open_depot()
    tab = open_lot_in("Europe/London")
    type_report(tab, "2027-10-31T01:10", "2027-10-31T01:20")
    tab.click("Record")
    expect tab.texts(css(".spells .length")) == ["10 min"]
  })
}

test "a spell that's started in the second of those hours starts then" {
  play(() => {
    move_clock(utc("2027-10-31T01:30") - clock(9, 0))
    team = open_depot()
    tab = open_lot_in("Europe/London")
    tab.click("Out of cold now")
    tab.type("What happened", "On the bay")
    tab.click("Record")
    expect sheet_of(team.ines, "L-1").summary.spells == [warm(utc("2027-10-31T01:30"), none)]
  })
}

test "a time that the clocks skipped is refused, since it's from a watch that's an hour behind" {
  play(() => {
    team = open_depot()
    tab = open_lot_in("Europe/London")
    (from, until) = each(("01:30", "02:40"), ("00:30", "01:40"))
    type_report(tab, "2026-03-29T{from}", "2026-03-29T{until}")
    tab.click("Record")
    expect sheet_of(team.ines, "L-1").spells.is_empty()
    expect tab.has_text(css("dialog"), "The clocks skipped that time.")

    tab.type("Out of cold from", "2026-03-29T02:30")
    tab.type("Back in cold at", "2026-03-29T03:40")
    expect not tab.has_text(css("dialog"), "The clocks skipped that time.")
    tab.click("Record")
    expect tab.texts(css(".spells .length")) == ["1 h 10 min"]
  })
}

// A real field sends its events at each key, with the date half typed.
test "a time that's typed a key at a time is read in the same way" {
  play(() => {
    team = open_depot()
    tab = open_lot_in("Europe/London")
    tab.click("Report a spell")
    expect not tab.overflows_horizontally(css("dialog"))  // This moves the test to Chromium.
    tab.type("Out of cold from", "2026-10-25T00:40")
    tab.focus("Back in cold at")
    for key in "1 0 2 5 2 0 2 6 tab 0 1 1 0 a".words() {
      tab.press(key)
      expect not tab.has_text(css("dialog"), "The clocks skipped that time.")
    }

    tab.type("What happened", "On the bay")
    tab.click("Record")
    expect sheet_of(team.ines, "L-1").summary.spells
      == [warm(utc("2026-10-24T23:40"), utc("2026-10-25T01:10"))]
  })
}
