// The numbers that the server enforces and the page explains.

pub const monthly_time_outs = 2
pub const pause_length = 24h

// No pause may reach into this much time before a deadline.
pub const final_stretch = 48h

// The last moment at which a time-out can be called in a thread with this deadline.
pub fn last_call(deadline: Moment) -> Moment { deadline - final_stretch - pause_length }

// A thread with less time than this is urgent. Any other has at least a day to call a time-out in.
pub const unhurried_hours = 96

pub fn is_urgent(started_at: Moment, deadline: Moment) -> Bool {
  deadline - started_at < unhurried_hours * 1h
}

// How many duties a proposal can have.
pub const most_duties = 10
