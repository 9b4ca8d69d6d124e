// Dates for the tests of every module.
import time { Date }

pub fn on(text: Str) -> Date { Date.parse(text) else panic("that isn't a date") }
