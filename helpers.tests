import time { Date }

pub fn date(text: Str) -> Date { Date.parse(text) else panic("not a date") }

// Reads a time in UTC, such as "2027-03-01 17:00:00".
pub fn utc(text: Str) -> Moment { time.parse("{text}Z") else panic("not a time") }
