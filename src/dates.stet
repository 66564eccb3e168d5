// Recognizes the words that can be a line's own date.
import time { Date, DayNumber }

// The day that a whole word stands for, if it's written as 2027-01-07 or 2027/01/07.
pub fn day_named(word: Str) -> DayNumber? {
  date = try Date.parse(if word.has('-') { word } else { word.replace("/", "-") })
  date.day_number()
}

// The day in UTC.
pub fn day_of(at: time.Timestamp) -> DayNumber { time.date(at.moment()).day_number() }
