// Days and months as the family counts them. Each function takes the name of their time zone.
import time
import tzdata
import zone { Zone }

fn load(time_zone: Str) -> Zone {
  tzdata.load(time_zone) else panic("only a known time zone is saved")
}

pub fn date_at(time_zone: Str, moment: Moment) -> time.Date {
  claim tzdata.load(time_zone) is some(local) and result == local.to_local(moment).date

  load(time_zone).to_local(moment).date
}

// The midnight that ends this date.
pub fn end_of(time_zone: Str, date: time.Date) -> Moment {
  claim if 0 < date.year < 9998 {
    date_at(time_zone, result) > date and every earlier: Moment {
      if earlier < result { date_at(time_zone, earlier) <= date }
    }
  }

  load(time_zone).start_of_day(date.plus_days(1) else panic("a deadline is within a year"))
}

// As in "Tuesday, March 2 at 9:00 AM CET".
pub fn in_words(time_zone: Str, moment: Moment) -> Text {
  load(time_zone).format("%A, %B %-d at %-I:%M %p %Z", moment)
}
