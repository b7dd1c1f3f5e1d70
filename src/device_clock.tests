// A device whose clock is wrong mustn't shorten a spell.
import test_tabs { css }
import server/scenarios { wait }
import ../site/src/clock { DeviceClock }
import ./depot { open_depot, sheet_of }
import ./lot { warm }
import ./main { play }
import ./spells

with scenarios, test_tabs, DeviceClock = WrongClock {}

shared type WrongClock { ahead_by: Duration = 0s }

WrongClock is DeviceClock {
  fn now(self) -> Moment { Clock.now() + @ahead_by }
}

test "spells are timed by the server's clock, whether the device's is slow or fast" {
  play(() => {
    DeviceClock.ahead_by = each(-8760h, -20m, 20m, 8760h)
    team = open_depot()
    tab = team.dev.open_tab("/lots/L-1")
    tab.click("Out of cold now")
    tab.type("What happened", "On the bay")
    tab.click("Record")
    wait(7m + 5s)
    expect tab.texts(css(".time-left")) == ["1 h 53 min left"]
    tab.click("Back in cold, spell 1")
    tab.click("Yes, it's back in cold")

    tab.click("Report a spell")
    tab.type("Out of cold from", "2027-03-01T08:30")
    tab.type("What happened", "On the bay")
    tab.click("Record")
    expect sheet_of(team.ines, "L-1").summary.spells
      == [warm(lot.clock(9, 0), lot.clock(9, 7)), warm(lot.clock(8, 30), lot.clock(9, 7))]
  })
}

test "setting the device's clock while a lot is open changes nothing" {
  play(() => {
    team = open_depot()
    team.dev.send(Server.spells.record("L-1", warm(lot.clock(8, 0), none)))
    tab = team.dev.open_tab("/lots/L-1")
    DeviceClock.ahead_by = each(-20m, 20m)
    wait(3s)
    expect tab.texts(css(".time-left")) == ["1 h left"]
    tab.click("Report a spell")
    expect tab.value("Back in cold at") == "2027-03-01T09:00"
  })
}

test "no form suggests a time that the server hasn't confirmed" {
  play(() => {
    tab = open_depot().omar.open_tab("/lots/L-1")
    DeviceClock.ahead_by = -20m
    if each(false, true) {
      tab.set_network(:late_reply(20s), only: "board/time")
      tab.reload()
    }

    for (opener, field) in [
      ("Report a spell", "Back in cold at"),
      ("Out of cold now", "Out of cold from"),
      ("Add a leg", "There since"),
    ] {
      tab.click(opener)
      expect tab.value(field) == ""
      tab.click("Cancel")
    }

    wait(30s)
    tab.click("Report a spell")
    expect tab.value("Back in cold at") == "2027-03-01T09:00"
  })
}

test "in an outage a spell goes on draining, even if the device's clock is set back" {
  set_time_limit(2m)
  play(() => {
    team = open_depot()
    team.dev.send(Server.spells.record("L-1", warm(lot.clock(8, 0), none)))
    tab = team.ines.open_tab("/")
    tab.set_network(:offline)
    DeviceClock.ahead_by = each(0s, -20m)
    wait(7m + 30s)
    expect tab.texts(css(".time-left")) == ["53 min left"]
  })
}
