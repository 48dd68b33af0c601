// Why a converter is exact, and the facts about it that the engine's proofs use.

part of timeline

// A run that the faster clock can count ends by that clock's last cycle.
proof fn end_is_in_range(duration: Duration, left: Hertz, right: Hertz) {
  require duration >= 0s, duration.micros() * max(left, right) <= max_cycles * 1_000_000

  claim instant_for(duration, left, right) <= instants_per_tick * max_cycles * min(left, right)

  (millionths, most_ticks) = (duration.micros() * left * right, max_cycles * min(left, right))

  // Both sides of the limit are multiplied by the slower rate.
  prove millionths <= most_ticks * 1_000_000
  rounds_up_within(millionths, most_ticks)
}

proof fn rounds_up_within(millionths: Int, limit: Int) {
  require 0 <= millionths <= limit * 1_000_000

  claim (millionths + 999_999) / 1_000_000 <= limit
}

// Rounding a time up to a tick, and that up to a cycle, is the same as rounding it up once.
proof fn instant_agrees(timeline: Timeline, time: Duration, duration: Duration) {
  spec left = timeline.hertz[0]
  spec right = timeline.hertz[1]

  require 0s <= time <= duration, timeline.end == instant_for(duration, left, right)

  claim instant_for(time, left, right) <= timeline.end
  claim timeline.agrees(instant_for(time, left, right), time, left, right)

  rounds_up_once(time.micros() * left, right)
  rounds_up_once(time.micros() * right, left)
}

proof fn rounds_up_once(millionths: Int, ticks_per_cycle: Int) {
  require millionths >= 0, ticks_per_cycle > 0

  spec cycle = (millionths + 999_999) / 1_000_000
  claim (cycle - 1) * ticks_per_cycle
    < (millionths * ticks_per_cycle + 999_999) / 1_000_000
    <= cycle * ticks_per_cycle
}

// `after` is the first of the other's cycles that comes after this one.
proof fn after_is_first(near: Converter, cycle: Int, there: Int) {
  claim (near.after(cycle) <= there) == near.precedes(cycle.clamp(0, near.end), there)
}

// A later cycle is never converted to an earlier one.
pub proof fn after_keeps_order(near: Converter, early: Int, late: Int) {
  about near.after(early), near.after(late)

  require min(early, near.end) <= late

  claim near.after(early) <= near.after(late)
}

// The two sides agree on which of two cycles comes first, unless both are past the end.
pub proof fn sides_agree(near: Converter, far: Converter, cycle: Int, there: Int) {
  about near.is_opposite_of(far), near.after(cycle), far.after(there)

  require near.is_opposite_of(far), cycle >= 0, there >= 0, cycle < near.end or there < far.end

  claim (near.after(cycle) <= there) == (cycle < far.after(there))

  after_is_first(near, cycle, there)
  after_is_first(far, there, cycle)
}

// Each side's first cycle from an instant is the same moment, and so is the end.
pub proof fn instants_meet(timeline: Timeline, side: Side, instant: Instant) {
  require instant >= 0

  claim timeline.converter(side)
    .meets(timeline.cycle_from(side, instant), timeline.cycle_from(side.other(), instant))

  near = timeline.converter(side)
  (cycle, there) = (timeline.cycle_from(side, instant), timeline.cycle_from(side.other(), instant))
  cycles_keep_order(timeline, side, min(instant, timeline.end), timeline.end)
  after_is_first(near, cycle - 1, there)
  after_is_first(near, cycle, there - 1)
}

pub proof fn cycles_keep_order(timeline: Timeline, side: Side, early: Instant, late: Instant) {
  require 0 <= early <= late

  claim timeline.cycle_from(side, early) <= timeline.cycle_from(side, late)
}

pub proof fn converters_are_opposite(timeline: Timeline, side: Side) {
  claim timeline.converter(side).is_opposite_of(timeline.converter(side.other()))
}

// The ratio is out by less than 2^-96, so over 2^62 cycles it never reaches the next cycle.
proof fn product_is_exact(near: Converter, cycle: Int, count: Int, high_part: Int) {
  require cycle >= 0, count == min(cycle, near.end)
  require high_part == (count * near.high + count * near.low / (1 << 64)) / (1 << 64)

  claim count * near.whole + high_part + Int(near.is_right or count > 0) == near.after(cycle)

  exact = ratio(near.whole, near.high, near.low)
  error = exact * near.own - (near.other << 128)
  floor = count * near.whole + high_part

  // The product's top part is the floor of the count times the stored ratio.
  prove floor << 128 <= count * exact < (floor + 1) << 128
  prove (floor << 128) * near.own <= count * exact * near.own < ((floor + 1) << 128) * near.own

  // That's the true product plus an error which is too small to reach another cycle.
  prove count * exact * near.own == count * (near.other << 128) + count * error
  prove -(1 << 94) <= count * error <= 1 << 94

  // So only its sign matters, and that settles a tie.
  prove if near.is_right { count * error >= 0 } else if count > 0 { count * error < 0 }
  after_is_first(near, cycle, floor)
  after_is_first(near, cycle, floor + 1)
}
