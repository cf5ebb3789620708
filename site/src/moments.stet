// Times as the page writes them, by the reader's own clock.
import locale

// This is only for drawing. The server's clock decides what's allowed.
pub var now = Clock.now()

task tick {
  loop {
    await sleep(1m)
    @now = Clock.now()
  }
}

// As in "Tue, Mar 2 at 9:00 AM".
pub fn day_and_time(at: Moment) -> Text {
  (weekday, day) = (locale.moment_date(at, :short_weekday), locale.moment_date(at, :month_and_day))
  "{weekday}, {day} at {locale.moment_time(at)}"
}
