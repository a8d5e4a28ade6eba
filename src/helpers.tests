import time { Date }

pub fn day(text: Str) -> Date { Date.parse(text) else panic("a test's dates are valid") }
