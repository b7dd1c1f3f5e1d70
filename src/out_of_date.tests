// A screen that has lost the server says so, until it has caught up.
import test_server
import test_tabs { BrowserTab, becomes_true, css }
import server/scenarios { kill, start, wait }
import ./depot { Depot, six_released }
import ./lot { clock, trip, warm }
import ./main { play }

with scenarios, test_tabs

fn signs(tab: BrowserTab) -> List<Text> { tab.texts(css(".out-of-date")) }

fn since(time: Str) -> List<Text> {
  ["This screen has been out of date since {time}. It can't get news from the server."]
}

fn dismiss_all(tab: BrowserTab) {
  while tab.is_visible("Dismiss") { tab.click("Dismiss") }
}

test "a screen that's offline says since when, whatever is dismissed, until it has caught up" {
  set_time_limit(3m)
  play(() => {
    (team, (address, figures)) = (
      six_released(),
      each(
        ("/", ".lot-card:has(.held) :is(h3, .time-left)"),
        ("/lots/L-2", ".standing-back_on_hold h2, .time-left"),
      ),
    )

    tab = team.ines.open_tab(address)
    tab.set_network(:offline)
    _ = team.report(trip(20))
    wait(115s)
    expect signs(tab) == since("9:00 AM")
    dismiss_all(tab)
    wait(58m)
    dismiss_all(tab)
    expect signs(tab) == since("9:00 AM")

    tab.set_network(:ok)
    expect becomes_true(2m, () => signs(tab).is_empty())
    expect tab.texts(css(figures))[..2]
      == [if address == "/" { "L-2" } else { "Back on hold" }, "10 min over"]
  })
}

test "a screen that stays connected through a quiet hour never has the sign" {
  set_time_limit(3m)
  play(() => {
    tab = six_released().ines.open_tab(each("/", "/lots/L-2"))
    for _ in 0..720 {
      wait(5s)
      expect signs(tab).is_empty()
    }
  })
}

test "nor does one that's hidden for an hour, and then shown" {
  play(() => {
    tab = six_released().ines.open_tab("/")
    tab.hide()
    wait(1h)
    tab.show()
    expect not becomes_true(2m, () => not signs(tab).is_empty())
  })
}

test "dismissing the notice in a dialog leaves the sign, until the network is back" {
  play(() => {
    tab = six_released().ines.open_tab("/lots/L-1")
    tab.click("Report a spell")
    tab.set_network(:offline)
    wait(10s)
    tab.click("Dismiss")
    expect not becomes_true(20s, () => signs(tab) != since("9:00 AM"))
    tab.set_network(:ok)
    expect becomes_true(1m, () => signs(tab).is_empty())
  })
}

test "the sign stays in view on a phone, however far the screen is scrolled" {
  play(() => {
    tab = six_released().ines.open_tab("/")
    tab.resize(360, 740)
    tab.set_network(:offline)
    wait(10s)
    tab.scroll_by(css("main"), 0.0, 2000.0)
    expect tab.bounding_box(css("h1")).y < 0.0 and tab.bounding_box(css(".out-of-date")).y == 0.0
    expect not tab.overflows_horizontally(css("html")) and not tab.is_visible("Dismiss")
  })
}

// ## Every screen, and every way to lose the server

type Outage =
  | offline
  | server_down
  | calls_lost
  | news_lost
  | news_held
  | lots_lost
  | hidden
  | mid_save

fn begin(tab: BrowserTab, outage: Outage) {
  match outage {
    :offline | :mid_save => tab.set_network(:offline)
    :server_down => kill()
    :calls_lost => tab.set_network(:lost_request(test_server.every_time), only: "/_calls/")
    :news_lost => tab.set_network(:lost_request(test_server.every_time), only: "/_calls/live")
    :news_held => tab.set_network(:late_reply(10m), only: "/_calls/live")
    :lots_lost => {
      // The network is soon back, but not for the one query that matters.
      tab.set_network(:offline)
      wait(5s)
      tab.set_network(:lost_request(test_server.every_time), only: "board/lots")
    }
    :hidden => {
      tab.hide()
      tab.set_network(:offline)
      wait(10m)
      tab.show()
    }
  }

  if outage is :mid_save {
    tab.click("Back in cold, Truck 7")
    tab.click("Yes, it's back in cold")
  }
}

fn is_like_a_new_tab(team: Depot, tab: BrowserTab) -> Bool {
  shown = tab.texts(css("main"))
  new = team.ines.open_tab(tab.address())
  is_same = shown == new.texts(css("main"))
  new.close()
  is_same
}

// Two minutes on, the screen either has the sign or is up to date. It is once the sign has gone.
fn is_honest(team: Depot, tab: BrowserTab, outage: Outage) -> Bool {
  begin(tab, outage)
  if outage is not :server_down { _ = team.report(trip(20)) }
  wait(1m)
  dismiss_all(tab)
  wait(1m)
  dismiss_all(tab)
  is_cut_off = outage is not :news_lost | :news_held | :lots_lost
  if signs(tab) != since("9:00 AM") and (is_cut_off or not is_like_a_new_tab(team, tab)) {
    return false
  }

  if outage is :server_down { start([]) }
  tab.set_network(:ok)
  if signs(tab).is_empty() { return true }
  becomes_true(2m, () => signs(tab).is_empty()) and is_like_a_new_tab(team, tab)
}

test "however the control room loses the server, it doesn't look live" {
  set_time_limit(5m)
  play(() => {
    team = six_released()
    _ = team.report(warm(clock(8, 50), none), place: "Truck 7")
    tab = team.ines.open_tab("/")
    wait(each(5s, 50s))
    expect is_honest(team, tab, Outage.all[each(0..Outage.all.size)])
  })
}

test "nor does any other screen" {
  set_time_limit(5m)
  play(() => {
    team = six_released()
    id = team.report(trip(5))
    addresses: List<Text> = [
      "/lots",
      "/lots/L-1",
      "/lots/L-1/signed/2",
      "/incidents",
      "/incidents/{id}",
      "/goods",
      "/people",
      "/account",
    ]
    expect is_honest(team, team.ines.open_tab(addresses[each(0..addresses.size)]), :offline)
  })
}
