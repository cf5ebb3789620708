fn day(text: Str) -> time.Date { time.Date.parse(text) else panic("not a date") }

// New York's clocks go forward on March 14, 2027.
expect end_of("America/New_York", day("2027-03-13")) == time.parse("2027-03-14T05:00:00Z")
expect end_of("America/New_York", day("2027-03-14")) == time.parse("2027-03-15T04:00:00Z")
