// The server's time, which running spells are counted by.
import locale
import ../../src/board

// This changes once a minute, so that the screen isn't drawn more often.
pub var now = Clock.now().round_down(1m)

// How far the server's clock is ahead of this device's.
var skew = 0s

// Keeps `now` up to date, for as long as its caller runs.
pub fn follow_server() {
  loop {
    // In an outage, the last correction is still the best that's known.
    await ask_server() catch _ {}
    for _ in 0..150 {
      @now = (Clock.now() + @skew).round_down(1m)
      await sleep(2s)
    }
  }
}

fn ask_server() {
  asked_at = Clock.now()
  server_time = await Server.board.time()

  // A slow reply, as when a phone has slept meanwhile, says what the time was and not what it is.
  if Clock.now() - asked_at < 10s { @skew = server_time - Clock.now() }
}

// The time of day, with the date too unless that's the same as `beside`'s.
pub fn time_text(moment: Moment, beside: Moment) -> Text {
  if locale.local_date(moment) == locale.local_date(beside) { return locale.moment_time(moment) }
  locale.date_time(moment)
}
