// What a time-out is, and when one may be called. These are functions of plain values.
import time
import server/backend { Now }
import ../share/limits { last_call, monthly_time_outs, pause_length }

pub type Stage = running | ran_out | ended_early(moderator_id: Text)

// A sibling's allowance is a count of these rows, so only a time-out that's saved costs anything.
// `month` is the first day of the month that it counts toward.
pub data TimeOut {
  caller_id: Text,
  month: time.Date,
  started_at: Moment,
  ends_at: Moment,
  stage: Stage = :running,
}

pub fn TimeOut.new(caller_id: Str, month: time.Date, now: Now) -> TimeOut {
  claim result.is_running(now) and result.ends_at == now + 24h

  TimeOut { caller_id, month, started_at: now, ends_at: now + pause_length }
}

// This goes by the clock too, so a pause ends on time even if the job that marks it is late.
pub fn TimeOut.is_running(self, now: Moment) -> Bool {
  claim result == (@stage is :running and now < @ends_at)

  now < @ends_at and @stage is :running
}

// This doesn't go by the clock. A revision that was made in time may still be on its way to the
// disk when the day is up, and the clock may be set back. Only a saved ending comes after all of
// those.
pub fn TimeOut.is_sealed(self) -> Bool { @stage is :running }

pub table Refusal | message: Str {
  overlaps        | "This thread is already paused, and time-outs can't overlap."
  too_late        | "A time-out now would reach into the last two days before the deadline."
  none_left       | "You've used both of your time-outs this month."
}

// Returns why a sibling can't call a time-out now, or none if they can. `earlier` has the thread's
// time-outs, and `used` is how many the sibling has called this month, in any thread.
pub fn refusal(earlier: [TimeOut], deadline: Moment, used: Int, now: Now) -> Refusal? {
  claim (result is none)
    == (used < 2 and now + 72h <= deadline and every other in earlier { not other.is_running(now) })

  if earlier.any(other => other.is_running(now)) { return :overlaps }
  if now > last_call(deadline) { return :too_late }
  if used >= monthly_time_outs { return :none_left }
  none
}

// The harm that must never happen: however a time-out was allowed, there's no later moment at which
// it runs alongside another, or at which it holds the family up with two days or less to go.
pub proof fn never_stalls(
  earlier: [TimeOut],
  deadline: Moment,
  used: Int,
  now: Now,
  caller_id: Str,
  month: time.Date,
  later: Moment,
) {
  require refusal(earlier, deadline, used, now) is none and later >= now
  claim if TimeOut(caller_id, month, now).is_running(later) {
    deadline - later > 48h and earlier.count(other => other.is_running(later)) == 0
  }
}
