// Stretches of time, in UTC.
import time

const micros_per_second = 1_000_000
pub const micros_per_hour = 3600 * micros_per_second

// Hours since 1970 began. The range holds every Moment.
pub type Hour = Int where -200_000_000 <= it <= 200_000_000

// The hours from `start` up to `end`, which isn't one of them.
pub data Span { start: Hour, end: Hour } where start < end

// Every hour that the period touches. An instant touches the hour that it's in.
pub fn Span.touched_by(start: Moment, end: Moment) -> Span { Period.between(start, end).hours() }

pub fn Span.of_month(month: time.YearMonth) -> Span {
  Span.touched_by(month.first_day().start_of_day(), month.last_day().start_of_day() + 24h)
}

pub fn Span.first_month(self) -> time.YearMonth {
  time.date(Moment.from_seconds(@start * 3600)).year_month()
}

pub fn Span.size(self) -> Int { @end - @start }

pub fn Span.has(self, hour: Int) -> Bool { @start <= hour < @end }

// How many of its hours are from `start` up to `end`.
pub spec fn Span.count_within(self, start: Int, end: Int) -> Int {
  max(min(@end, end) - max(@start, start), 0)
}

pub fn Span.overlap(self, other: Span) -> Span? {
  claim every hour: Int {
    (result is some(both) and both.has(hour)) == (@has(hour) and other.has(hour))
  }

  start = max(@start, other.start)
  end = min(@end, other.end)
  if start < end { Span { start, end } } else { none }
}

// The shortest span that has both in it.
pub fn Span.joined(self, other: Span) -> Span {
  Span { start: min(@start, other.start), end: max(@end, other.end) }
}

pub fn is_on_the_hour(moment: Moment) -> Bool { moment.micros() % micros_per_hour == 0 }

// Microseconds since 1970 began, over the same range as Hour.
pub type Micros = Int where -200_000_000 * micros_per_hour <= it <= 200_000_000 * micros_per_hour

// The time from `start` up to `end`, which needn't be whole hours.
pub data Period { start: Micros, end: Micros } where start < end

// An instant lasts a microsecond. Some exports end a day at 23:59:59, so an end in the last second
// of an hour stands for the end of that hour.
pub fn Period.between(start: Moment, end: Moment) -> Period {
  rest_of_hour = (-end.micros()).floor_mod(micros_per_hour)
  full_end = end.micros() + if rest_of_hour <= micros_per_second { rest_of_hour } else { 0 }
  Period { start: start.micros(), end: max(full_end, start.micros() + 1) }
}

// How many of its microseconds are in the hours from `start` up to `end`.
pub spec fn Period.time_within(self, start: Int, end: Int) -> Int {
  max(min(@end, end * micros_per_hour) - max(@start, start * micros_per_hour), 0)
}

pub fn Period.time_in(self, span: Span) -> Int {
  claim result == @time_within(span.start, span.end)

  (span.end * micros_per_hour).clamp(@start, @end)
    - (span.start * micros_per_hour).clamp(@start, @end)
}

// Every hour that it touches.
pub fn Period.hours(self) -> Span {
  claim every hour: Int { result.has(hour) == (@time_within(hour, hour + 1) > 0) }

  Span { start: @start.floor_div(micros_per_hour), end: @end.ceil_div(micros_per_hour) }
}
