// The sign on a screen that has lost the server. Nothing dismisses it.
import icons { Icon }
import notices { Notices }
import tab
import ../../src/board
import ./clock

// The server's minute changes every 60 seconds, and this leaves room for a slow line.
const longest_silence = 100s

// `minute` is the server's, and comes along with the screen's other queries. So while it keeps
// changing, and none of those is failing, the screen is up to date.
pub view OutOfDateSign(minute: Moment) {
  live is_failing = notices.all.any(notice => notice.kind is :out_of_date)
  var heard_at = minute
  var is_behind = false

  task hear {
    restart on minute, @is_failing

    if @is_failing {
      @is_behind = true
    } else if minute != @heard_at {
      (@heard_at, @is_behind) = (minute, false)
    } else if @is_behind {
      // The notice has gone, but it may only have been dismissed, as it can be in a dialog.
      _ = await Server.board.time() catch _ { return }
      @is_behind = false
    }
  }

  // A hidden tab hears nothing, and asks again as soon as it's shown.
  task time_the_silence {
    run while tab.visible and not @is_behind
    restart on @heard_at

    await sleep(longest_silence)
    @is_behind = true
  }

  if @is_behind {
    <div class="out-of-date" role="alert">
      <Icon name={icons.wifi_off}/>
      <p>
        <strong>
          "This screen has been out of date since {clock.time_text(@heard_at, clock.now)}."
        </strong>
        " It can't get news from the server."
      </p>
    </div>
  }

  // The sign stands in for Stet's notice, which would be forgotten once it was dismissed. One that
  // offers a reload is left to Stet.
  <Notices status class="sr-only">
    view show(notice) {
      if notice.kind is :out_of_date and notice.choices.all(it => it.choice is :dismiss) {
        "{notice.text}"
      }
    }
  </Notices>
}
