import time

pub fn day(text: Str) -> time.Date { time.Date.parse(text) else panic("that's not a date") }
