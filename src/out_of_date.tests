// A screen that has lost the server says so, until it has caught up.
import test_tabs { BrowserTab, becomes_true, css }
import server/scenarios { wait }
import ./incident_releases { report, trip }
import ./incidents { six_released }
import ./main { play }

with scenarios, test_tabs

fn signs(tab: BrowserTab) -> List<Text> { tab.texts(css(".out-of-date")) }

fn since(time: Str) -> List<Text> {
  ["This screen has been out of date since {time}. It can't get news from the server."]
}

fn dismiss_all(tab: BrowserTab) {
  while tab.is_visible("Dismiss") { tab.click("Dismiss") }
}

test "a screen that's offline says since when, whatever is dismissed, until it has caught up" {
  set_time_limit(3m)
  play(() => {
    (team, (address, figures)) = (
      six_released(),
      each(
        ("/", ".lot-card:has(.held) :is(h3, .time-left)"),
        ("/lots/L-2", ".standing-back_on_hold h2, .time-left"),
      ),
    )

    tab = team.ines.open_tab(address)
    tab.set_network(:offline)
    _ = report(team, trip(20))
    wait(115s)
    expect signs(tab) == since("9:00 AM")
    dismiss_all(tab)
    wait(58m)
    dismiss_all(tab)
    expect signs(tab) == since("9:00 AM")

    tab.set_network(:ok)
    expect becomes_true(2m, () => signs(tab).is_empty())
    expect tab.texts(css(figures))[..2]
      == [if address == "/" { "L-2" } else { "Back on hold" }, "10 min over"]
  })
}

test "a screen that stays connected through a quiet hour never has the sign" {
  set_time_limit(3m)
  play(() => {
    tab = six_released().ines.open_tab(each("/", "/lots/L-2"))
    for _ in 0..720 {
      wait(5s)
      expect signs(tab).is_empty()
    }
  })
}
