// The server's time, which running spells are counted by.
import locale
import ../../src/board
import ./clock_changes { side_of_change }

// The date on this device, which may be wrong. A scene's tabs share the server's Clock, so a test
// replaces this port to make them differ.
pub port DeviceClock {
  now() -> Moment
}

pub data BrowserClock {}

pub BrowserClock is DeviceClock {
  fn now(self) -> Moment { Clock.now() }
}

// What the server's clock showed, and what this device's two clocks showed then.
data Fix { server: Moment, device: Moment, steady: MonotonicTime }

// How far a fix may be out, and still be trusted.
const tolerance = 10s

var last_fix: Fix? = none

// The best guess at the time. It changes once a minute, so that the screen isn't drawn more often.
// The server draws the first screen, and has no DeviceClock.
pub var now = Clock.now().round_down(1m)

// Keeps `now` up to date, for as long as its caller runs.
pub fn tick() {
  loop {
    @now = best_guess()
    await sleep(2s)
  }
}

// Asks the server every few minutes, and as soon as there's a doubt.
pub fn follow_server() {
  loop {
    if @last_fix is not some(fix) or not fix.holds() or fix.age() > 5m {
      // In an outage, the last fix is still the best that's known.
      await ask_server() catch _ {}
    }

    await sleep(2s)
  }
}

// The time for a form to suggest. It's none if that would be a guess, which could shorten a spell.
pub fn confirmed_now() -> Moment? {
  if @last_fix is some(fix) and fix.holds() { best_guess() } else { none }
}

pub fn may_have_come(moment: Moment) -> Bool {
  confirmed_now() is not some(confirmed) or moment <= confirmed + 1m
}

fn best_guess() -> Moment {
  (@last_fix.map(fix => fix.server + fix.age()) else DeviceClock.now()).round_down(1m)
}

// The date can be set back, and the steady clock can stop while a phone sleeps.
fn Fix.age(self) -> Duration {
  max(DeviceClock.now() - @device, Clock.monotonic() - @steady)
}

// If either of those has happened, the two clocks disagree.
fn Fix.holds(self) -> Bool {
  drift = (DeviceClock.now() - @device) - (Clock.monotonic() - @steady)
  -tolerance < drift < tolerance
}

fn ask_server() {
  (device, steady) = (DeviceClock.now(), Clock.monotonic())
  asked = Fix { server: await Server.board.time(), device, steady }

  // A slow reply, as when a phone has slept meanwhile, says what the time was and not what it is.
  if asked.age() >= tolerance { return }
  @last_fix = Fix { server: asked.server, device: DeviceClock.now(), steady: Clock.monotonic() }
  @now = best_guess()
}

// The time of day, with the date too unless that's the same as `beside`'s.
pub fn time_text(moment: Moment, beside: Moment) -> Text {
  moment_text(moment, locale.local_date(moment) != locale.local_date(beside))
}

pub fn moment_text(moment: Moment, shows_date: Bool) -> Text {
  text = if shows_date { locale.date_time(moment) } else { locale.moment_time(moment) }
  if side_of_change(moment) is some(side) { "{text} ({side})" } else { text }
}
