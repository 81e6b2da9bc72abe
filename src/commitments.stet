// Spreads a commitment's price over the hours of its term, whether it's prepaid or paid in fees,
// and tells what was used from what wasn't.
import big { Integer }
import ./holders { Holder }
import ./hours { Hour, Period, Span, micros_per_hour }
import ./numbers { Cents, Fine, Millionths, Units }
import ./rounding

pub type Price = Cents where it >= 0
pub type Capacity = Fine where it > 0

// `price` buys `units_per_hour` in each hour of the term. What an hour doesn't use is lost.
pub data Commitment {
  name: Text,
  buyer: Text?,
  term: Span,
  price: Price,
  upfront: Price,  // the part of the price that's prepaid, and the rest is paid in fees
  units_per_hour: Capacity,
} where upfront <= price

// Rounding the running total, and not each month, is what makes the months add up to the price.
fn Commitment.cost_before(self, hour: Hour) -> Cents {
  elapsed = hour.clamp(@term.start, @term.end) - @term.start
  Int((2 * i128(@price) * elapsed + @term.size()) / (2 * @term.size()))
}

pub fn Commitment.cost_in(self, period: Span) -> Cents {
  claim result >= 0
  claim rounding.is_within_a_cent(
    result,
    @price * max(min(@term.end, period.end) - max(@term.start, period.start), 0),
    @term.end - @term.start,
  )

  @cost_before(period.end) - @cost_before(period.start)
}

// What isn't paid up front falls due just as the price is spread.
pub fn Commitment.fees_due_in(self, period: Span) -> Cents {
  claim rounding.is_within_a_cent(
    result,
    (@price - @upfront) * @term.count_within(period.start, period.end),
    @term.end - @term.start,
  )

  Commitment { ..self, price: @price - @upfront, upfront: 0 }.cost_in(period)
}

// However the calendar is cut into periods, their costs add up to the price.
pub proof fn is_counted_once(commitment: Commitment, first: Span, second: Span) {
  claim if first.end == second.start {
    commitment.cost_in(first) + commitment.cost_in(second)
      == commitment.cost_in(Span { start: first.start, end: second.end })
  }

  claim if first.start <= commitment.term.start and commitment.term.end <= first.end {
    commitment.cost_in(first) == commitment.price
  }
}

// The upfront and each period's fees add up to the price too.
pub proof fn is_due_once(commitment: Commitment, first: Span, second: Span) {
  claim if first.end == second.start {
    commitment.fees_due_in(first) + commitment.fees_due_in(second)
      == commitment.fees_due_in(Span { start: first.start, end: second.end })
  }

  claim if first.start <= commitment.term.start and commitment.term.end <= first.end {
    commitment.upfront + commitment.fees_due_in(first) == commitment.price
  }
}

pub proof fn upfront_changes_no_cost(commitment: Commitment, upfront: Price, period: Span) {
  require upfront <= commitment.price
  claim Commitment { ..commitment, upfront }.cost_in(period) == commitment.cost_in(period)
}

// What a month's billing lines drew on a commitment.
pub type Drawdown {
  pub readonly commitment: Commitment,
  pub readonly month: Span,
  pub readonly by_holder: Map<Holder, Units> = Map(),
  pub readonly drawn: Units = 0,
  by_hour: List<Units>,  // for each hour that's in both the month and the term
}
  claim @drawn == @by_holder.values().sum()
  claim @by_hour.size == @month.count_within(@commitment.term.start, @commitment.term.end)
  claim @drawn <= @by_hour.sum()

pub spec fn Drawdown.units_of(self, holder: Holder) -> Int { @by_holder.get(holder) else 0 }

spec fn Drawdown.units_in(self, hour: Int) -> Int {
  @by_hour.get(hour - max(@month.start, @commitment.term.start)) else 0
}

// Whether the term has an hour in the month's `day`, counted from 0, and nothing is drawn that day.
pub spec fn Drawdown.is_idle_on(self, day: Int) -> Bool {
  midnight = @month.start + 24 * day
  start = max(midnight, @commitment.term.start)
  end = min(midnight + 24, min(@commitment.term.end, @month.end))
  day >= 0 and start < end and every hour in start..end { @units_in(hour) == 0 }
}

pub spec fn Drawdown.is_untouched(self) -> Bool {
  @by_holder.is_empty() and every units in @by_hour { units == 0 }
}

spec fn is_rounded_up(quotient: Int, numerator: Int, denominator: Int) -> Bool {
  (quotient - 1) * denominator < numerator <= quotient * denominator
}

// Whether this is `before` with one more line. The line's units are even over the part of its time
// that's in the term, and the month's part of them goes to `holder` and to nobody else.
pub spec fn Drawdown.adds_line(
  self,
  before: Drawdown,
  holder: Holder,
  period: Period,
  units: Int,
) -> Bool {
  term = @commitment.term
  in_term = period.time_within(term.start, term.end)
  in_month = period.time_within(max(term.start, @month.start), min(term.end, @month.end))
  added = @drawn - before.drawn

  @commitment == before.commitment
    and @month == before.month
    and in_term > 0
    and is_rounded_up(added, units * in_month, in_term)
    and (every other: Holder {
      @units_of(other) == before.units_of(other) + if other == holder { added } else { 0 }
    })
    and every hour in @month.start..@month.end {
      in_hour = if term.has(hour) { period.time_within(hour, hour + 1) } else { 0 }
      is_rounded_up(@units_in(hour) - before.units_in(hour), units * in_hour, in_term)
    }
}

pub type Overdraw = outside_term | too_many_units

pub fn Drawdown.new(take commitment: Commitment, month: Span) -> Drawdown {
  claim result.commitment == old commitment and result.month == month
  claim result.is_untouched()

  hour_count = commitment.term.overlap(month)?.size() else 0
  Drawdown { commitment, month, by_hour: List.filled(hour_count, 0) }
}

// The units are taken to be even over the part of the line's time that's in the term. Returns those
// that fall in the month.
pub fn Drawdown.draw(edit self, holder: Holder, period: Period, units: Units) -> Units {
  claim if succeeds { @adds_line(old self, holder, period, units) }
  claim if succeeds { result == @drawn - old @drawn }
  claim if fails { identical(self, old self) }
  claim if period.hours().overlap(@commitment.term) is not none
      and old @drawn + units < numbers.limit {
    succeeds
  }

  covered = period.hours().overlap(@commitment.term) else fail Overdraw.outside_term
  counted = covered.overlap(@month) else return 0
  in_term = period.time_in(covered)
  units_in_month = part_of(units, period.time_in(counted), in_term)
  if units_in_month >= numbers.limit - @drawn { fail Overdraw.too_many_units }

  @drawn += units_in_month
  @by_holder.get_or_insert(holder, 0) += units_in_month

  first_hour = max(@month.start, @commitment.term.start)
  prove in_term == period.time_within(@commitment.term.start, @commitment.term.end)
  prove period.time_within(counted.start, counted.end)
    == period.time_within(first_hour, min(@commitment.term.end, @month.end))
  add_to_hours(edit @by_hour, first_hour, counted, period, units, in_term)
  proof hours_hold_their_part(
    units * period.time_in(counted),
    units_in_month,
    @by_hour.sum() - (old @by_hour).sum(),
    in_term,
  )

  units_in_month
}

// Gives each of the `counted` hours its part of the units, by how much of `whole_time` is in it.
fn add_to_hours(
  edit by_hour: [Units],
  first_hour: Hour,
  counted: Span,
  period: Period,
  units: Units,
  whole_time: Int,
) {
  proved require first_hour <= counted.start and counted.end <= first_hour + by_hour.size
  proved require whole_time > 0 and period.time_in(counted) <= whole_time
  claim (by_hour.sum() - (old by_hour).sum()) * whole_time
    >= units * period.time_within(counted.start, counted.end)
  claim every at, drawn in by_hour {
    hour = first_hour + at
    in_hour = if counted.has(hour) { period.time_within(hour, hour + 1) } else { 0 }
    is_rounded_up(drawn - (old by_hour)[at], units * in_hour, whole_time)
  }

  // A line may last all month, so the units of its whole hours are worked out just once.
  hourly = part_of(units, min(micros_per_hour, whole_time), whole_time)
  for hour in counted.start..counted.end {
    // Each hour rounds up, so together they hold at least their part.
    invariant (by_hour.sum() - (old by_hour).sum()) * whole_time
      >= units * period.time_within(counted.start, hour)
    invariant every at, drawn in by_hour {
      done = first_hour + at
      if counted.start <= done < hour {
        is_rounded_up(
          drawn - (old by_hour)[at],
          units * period.time_within(done, done + 1),
          whole_time,
        )
      } else {
        drawn == (old by_hour)[at]
      }
    }

    in_hour = period.time_in(Span { start: hour, end: hour + 1 })
    added = if in_hour == micros_per_hour { hourly } else { part_of(units, in_hour, whole_time) }
    spec so_far = by_hour.sum() - (old by_hour).sum()
    proof parts_add_up(
      units,
      so_far,
      added,
      period.time_within(counted.start, hour),
      in_hour,
      period.time_within(counted.start, hour + 1),
      whole_time,
    )
    by_hour[hour - first_hour] += added
  }
}

proof fn parts_add_up(
  units: Int,
  part: Int,
  more: Int,
  time: Int,
  more_time: Int,
  both: Int,
  whole_time: Int,
) {
  require part * whole_time >= units * time and more * whole_time >= units * more_time
  require both == time + more_time
  claim (part + more) * whole_time >= units * both
}

proof fn hours_hold_their_part(numerator: Int, part: Int, in_hours: Int, whole_time: Int) {
  require whole_time > 0 and is_rounded_up(part, numerator, whole_time)
  require in_hours * whole_time >= numerator
  claim part <= in_hours
}

// This rounds up, so that a fully used hour never looks short. `used_units` takes that back.
fn part_of(units: Units, time: Int, whole_time: Int) -> Units {
  require 0 <= time <= whole_time and whole_time > 0
  claim is_rounded_up(result, units * time, whole_time)

  units.mul_div(time, whole_time, :up) else panic("it's a part")
}

pub fn Drawdown.cost(self) -> Cents {
  claim result == @commitment.cost_in(@month)
  claim rounding.is_within_a_cent(
    result,
    @commitment.price * @by_hour.size,
    @commitment.term.end - @commitment.term.start,
  )

  @commitment.cost_in(@month)
}

// No more than the bill says was drawn, and in no hour more than that hour holds.
fn Drawdown.used_units(self) -> Units {
  claim result <= @drawn and result <= @capacity()
  claim result == min(@drawn, @capacity() - @idle_units())
  claim if @by_hour.all(units => units <= @commitment.units_per_hour) { result == @drawn }

  min(@drawn, @by_hour.sum(units => min(units, @commitment.units_per_hour)))
}

spec fn Drawdown.capacity(self) -> Int { @commitment.units_per_hour * @by_hour.size }

// What the hours hold and nobody drew, each hour taken by itself.
spec fn Drawdown.idle_units(self) -> Int {
  @by_hour.sum(units => max(@commitment.units_per_hour - units, 0))
}

// This rounds down, so that not even part of a cent that went unused is charged as usage.
fn Drawdown.worth_of(self, units: Units) -> Integer {
  claim result.value() >= 0 and result.value() * @capacity() <= @cost() * units
  claim if @capacity() > 0 { @cost() * units < (result.value() + 1) * @capacity() }
  claim if units <= @capacity() { result.value() <= @cost() }

  if units == 0 { return Integer.from_int(0) }

  worth = Integer.from_i128(units).mul_int(@cost()).div_rem_floor(@units_held())
    else panic("units are only drawn in the term's hours")
  worth.quotient
}

fn Drawdown.units_held(self) -> Integer {
  Integer.from_i128(@commitment.units_per_hour).mul_int(@by_hour.size)
}

// Whether `amount` is the nearest millionth to what `units` cost at the month's rate. A half goes
// up.
pub spec fn Drawdown.values_at(self, units: Int, amount: Int) -> Bool {
  if units == 0 { return amount == 0 }
  exact = units * @cost() * numbers.millionths_per_cent
  (2 * amount - 1) * @capacity() <= 2 * exact < (2 * amount + 1) * @capacity()
}

// What some of the month's units cost, even if they overdraw their hours.
pub fn Drawdown.covered_cost(self, units: Units) -> Millionths {
  claim @values_at(units, result.value())

  if units == 0 { return Integer.from_int(0) }

  exact = Integer.from_i128(units).mul_int(@cost()).mul_int(numbers.millionths_per_cent)
  exact.div_rounded(@units_held(), :half_up) else panic("units are only drawn in the term's hours")
}

pub fn Drawdown.used_cost(self) -> Cents {
  // Usage is never charged for more than the units that were drawn are worth.
  claim result * @capacity() <= @cost() * @drawn
  claim 0 <= result <= @cost()

  // An idle hour can't pay for a busy one: all that it left over is charged as unused.
  claim (@cost() - result) * @capacity() >= @cost() * @idle_units()

  // Nor is a whole cent of what was used called unused.
  claim if @capacity() > 0 { @cost() * @used_units() < (result + 1) * @capacity() }

  @worth_of(@used_units()).to_int() else panic("it's a part of the cost")
}

pub fn Drawdown.unused_cost(self) -> Cents { @cost() - @used_cost() }

// Whether the bill draws more than some hours hold, by enough to change the cost.
pub fn Drawdown.is_overdrawn(self) -> Bool { @worth_of(@drawn) != @worth_of(@used_units()) }

// The month's days, counted from 0, that are at least partly in the term and have no units.
pub fn Drawdown.idle_days(self) -> List<Int> {
  claim every day: Int { result.has(day) == @is_idle_on(day) }
  claim every at in 1..result.size { result[at - 1] < result[at] }

  active = @commitment.term.overlap(@month) else return []
  var days = List<Int>()
  for day in 0..@month.size().ceil_div(24) {
    invariant every done: Int { days.has(done) == (done < day and @is_idle_on(done)) }

    midnight = @month.start + 24 * day
    start = max(midnight, active.start) - active.start
    end = min(midnight + 24, active.end) - active.start
    if start < end and @by_hour[start..end].all(units => units == 0) { days.push(day) }
  }

  days
}

// Whether each holder has its own part of the used cost, by the units that it drew.
pub spec fn Drawdown.is_divided_as(self, used: Int, shares: Map<Holder, Cents>) -> Bool {
  every holder: Holder {
    cents = shares.get(holder) else 0
    if @drawn == 0 {
      cents == 0
    } else {
      rounding.is_within_a_cent(cents, @units_of(holder) * used, @drawn)
    }
  }
}

// Divides the used cost by the units that each holder drew.
pub fn Drawdown.shares(self) -> Map<Holder, Cents> {
  claim result.values().sum() == @used_cost()
  claim @is_divided_as(@used_cost(), result)
  claim every holder, _ in result { @by_holder.has(holder) }

  // Apart from a spare cent, nobody pays more than its own units are worth.
  claim every holder, cents in result { (cents - 1) * @capacity() <= @cost() * @units_of(holder) }

  if @drawn == 0 { return Map() }

  users = @by_holder.entry_list().sorted_by(user => user.key.sort_key())
  weights = users.map(user => Integer.from_i128(user.value))
  used = @used_cost()
  proof permutation_sum(users, @by_holder.entry_list(), user => user.value)
  prove users.sum(user => user.value) == @drawn
  prove weights.sum(weight => weight.value()) == @drawn
  cents = rounding.split(used, weights)

  prove every at in 0..users.size {
    (cents[at] - 1) * @capacity() <= @cost() * users[at].value
  } by {
    share_is_bounded(cents[at], users[at].value, @drawn, used, @cost(), @capacity())
  }

  prove every i in 0..users.size {
    every j in 0..i { users[i].key != users[j].key }
  }

  var shares = Map<Holder, Cents>()
  for at, user in users {
    invariant shares.values().sum() == cents[..at].sum()
    invariant every i in 0..at { shares.get(users[i].key) == cents[i] }
    invariant every holder, _ in shares {
      any i in 0..at { users[i].key == holder }
    }

    shares[user.key] = cents[at]
  }

  shares
}

proof fn share_is_bounded(cents: Int, units: Int, drawn: Int, used: Int, cost: Int, capacity: Int) {
  require drawn > 0 and units >= 0 and capacity >= 0
  require rounding.is_within_a_cent(cents, units * used, drawn)
  require used * capacity <= cost * drawn
  claim (cents - 1) * capacity <= cost * units
}
