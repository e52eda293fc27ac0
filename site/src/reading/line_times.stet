// Puts the later times of a line on their days, once its first time has one.
import time { Date }
import ../rules/clock { Minute }
import ../rules/terms { minutes_per_day }
import ./passages { Passage }
import ./phrase { DayFlag }
import ./time_figures { Stamp }

// `listed` has each period that follows another in a list, and where it would start if it were on a
// line of its own. The lines below go on from there.
pub data Placed { times: List<Minute>, listed: List<(Minute, Stamp)> = [] }

// It stops short at a time that can't be placed, such as one on 31 February.
pub fn place(first: Minute, line: [Passage]) -> Placed {
  // `ahead` is how far a night has taken the list ahead of lines of their own.
  var placed = Placed { times: [first] }, start = first, ahead = 0
  for index in 1..line.size {
    stamp = line[index].stamp
    var at = place_after(placed.times[index - 1], stamp) else break
    if stamp.edge.begins_period and line[index - 1].stamp.edge is :until | :onward {
      on_its_own = place_after(Minute.of(start - ahead) else break, stamp) else break
      placed.listed.push((on_its_own, stamp))
      at = place_after_night(placed.times, line) else place_after(start, stamp) else break
      ahead = at - on_its_own
    } else if stamp.date is not none and not stamp.edge.is_end {
      ahead = 0
    }

    if stamp.edge.begins_period { start = at }
    placed.times.push(at)
  }

  placed
}

// Places the time that comes after `times`. In "Rain 1800-0600, 0700-0800", the second shower is on
// the day that the first one ended.
fn place_after_night(times: [Minute], line: [Passage]) -> Minute? {
  passage = line[times.size]
  if not passage.shares_words or passage.stamp.date is not none { return none }
  night = try line[..times.size].find_last_where(earlier => earlier.stamp.edge.begins_period)
  (start, end) = (times[night], try times.get(night + 1))
  crosses_midnight = start - start % minutes_per_day + minutes_per_day < end
  at = end - end % minutes_per_day + passage.stamp.minutes
  if crosses_midnight and at >= end { Minute.of(at) } else { none }
}

// A later time in a line is on the same day as the one before it, unless that makes no sense.
fn place_after(earlier: Minute, stamp: Stamp) -> Minute? {
  if stamp.date is some(written) { return minute_of(try written.date, stamp.minutes) }

  at = earlier - earlier % minutes_per_day + stamp.minutes
  slack = if stamp.edge.is_end { 0 } else { minutes_per_day / 2 }
  Minute.of(if earlier - at > slack { at + minutes_per_day } else { at })
}

// Flags the first of a line's later times that leaves it unclear which day was meant.
pub fn flag_among(times: [Minute], line: [Passage]) -> DayFlag? {
  var start = times[0]
  for index in 1..times.size {
    (earlier, at, stamp) = (times[index - 1], times[index], line[index].stamp)

    // A listed period has gone back, though it would also fit after the last one's end.
    if at < start and place_after(earlier, stamp) != at { return :period_out_of_order }
    has_only_date = stamp.is_date_after and line[index - 1].stamp.date is none
    if has_only_date and at - earlier > minutes_per_day { return :start_assumed }
    if stamp.edge.begins_period { start = at }
  }

  none
}

// "2400" is on the day that it ends.
pub fn day_of(at: Minute, stamp: Stamp) -> Date {
  Date.from_day_number((at - stamp.minutes) / minutes_per_day)
}

pub fn minute_of(day: Date, minutes: Int) -> Minute? {
  Minute.of(day.day_number() * minutes_per_day + minutes)
}
