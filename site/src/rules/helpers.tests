import time { Date }
import ./months { Month, month_of }

pub fn day(text: Str) -> Date { Date.parse(text) else panic("{text} isn't a date") }

// Reads a month such as "2027-03".
pub fn month(text: Str) -> Month { month_of(day("{text}-01")) }
