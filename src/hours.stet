// Stretches of whole hours, in UTC.
import time

const micros_per_hour = 3_600_000_000

// Hours since 1970 began. The range holds every Moment.
pub type Hour = Int where -200_000_000 <= it <= 200_000_000

// The hours from `start` up to `end`, which isn't one of them.
pub data Span { start: Hour, end: Hour } where start < end

// Every hour that the period touches. An instant touches the hour that it's in.
pub fn Span.touched_by(start: Moment, end: Moment) -> Span {
  first = start.micros().floor_div(micros_per_hour)
  Span { start: first, end: max(end.micros().ceil_div(micros_per_hour), first + 1) }
}

pub fn Span.of_month(month: time.YearMonth) -> Span {
  Span.touched_by(month.first_day().start_of_day(), month.last_day().start_of_day() + 24h)
}

pub fn Span.size(self) -> Int { @end - @start }

pub fn Span.has(self, hour: Int) -> Bool { @start <= hour < @end }

// How many of its hours are from `start` up to `end`.
pub spec fn Span.count_within(self, start: Int, end: Int) -> Int {
  max(min(@end, end) - max(@start, start), 0)
}

pub fn Span.overlap(self, other: Span) -> Span? {
  claim every hour: Int {
    (result is some(both) and both.has(hour)) == (@has(hour) and other.has(hour))
  }

  start = max(@start, other.start)
  end = min(@end, other.end)
  if start < end { Span { start, end } } else { none }
}

// The shortest span that has both in it.
pub fn Span.joined(self, other: Span) -> Span {
  Span { start: min(@start, other.start), end: max(@end, other.end) }
}

pub fn is_on_the_hour(moment: Moment) -> Bool { moment.micros() % micros_per_hour == 0 }
