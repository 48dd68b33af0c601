// Puts both handhelds' cycles and the cable's pulls in one exact order, with no rounding.

must not panic

part proofs/timeline

import ./cpu { max_cycles }
import ./ports { Side }

pub type Hertz = u32 where it >= 1

// The cable comes out `at` this time, and goes back in `lasting` later, or never.
pub data Pull { at: Duration, lasting: Duration? = none }

// `invalid_pull` holds a position in the list of pulls.
pub type TimingError = negative_duration | too_long | invalid_pull(Size)

pub TimingError is Shown {
  fn text(self) -> Text {
    match self {
      :negative_duration => "a run can't have a negative duration"
      :too_long => "a run can't be longer than 2^62 cycles"
      :invalid_pull(position) => "pulls[{position}] has a negative time"
    }
  }
}

// A tick is 1 / (left hertz * right hertz) of a second, so every cycle starts on one. Each tick has
// three instants, which settle ties: one for the cable, then one for left and one for right.
pub type Instant = i128

const instants_per_tick = 3

pub const never_instant: Instant = i128.max_value()

pub data CableChange { instant: Instant, time: Duration, is_plugged_in: Bool }

// `end` is the last instant of the run, and `changes` are in order and alternate out and in.
pub type Timeline {
  hertz: [Hertz; 2],
  pub readonly end: Instant,
  pub readonly changes: List<CableChange>,
}
  claim 0 <= @end <= instants_per_tick * max_cycles * min(@hertz[0], @hertz[1])
  claim every change in @changes { change.instant >= 0 }
  claim every later in 0..@changes.size {
    every at in 0..later { @changes[at].instant <= @changes[later].instant }
  }

pub fn Timeline.new(left: Hertz, right: Hertz, pulls: [Pull], duration: Duration) -> Timeline
    fails TimingError {
  // No pull is lost, however short it is and whatever it overlaps.
  claim if succeeds {
    every pull in pulls {
      pull.at >= duration or any at in 0..result.changes.size {
        at % 2 == 0
          and result.changes[at].time <= pull.at
          and (at + 1 == result.changes.size
            or result.changes[at + 1].time >= pull.at + (pull.lasting else duration))
      }
    }
  }

  // The cable is out at no other time.
  claim if succeeds {
    every at in 0..result.changes.size {
      at % 2 == 1
        or is_all_pulled(
          pulls,
          duration,
          result.changes[at].time,
          result.changes.get(at + 1)?.time else duration,
        )
    }
  }

  claim if succeeds {
    every change in result.changes { change.instant == instant_for(change.time, left, right) }
  }

  // On each clock, the run ends and the cable changes at the first cycle from that time on.
  claim if succeeds {
    result.agrees(result.end, duration, left, right)
      and every change in result.changes { result.agrees(change.instant, change.time, left, right) }
  }

  claim succeeds == is_possible(left, right, pulls, duration)

  if duration < 0s { fail :negative_duration }
  if is_too_long(duration, left, right) { fail :too_long }
  if pulls.find_where(pull => pull.at < 0s or (pull.lasting else 0s) < 0s) is some(position) {
    fail :invalid_pull(position)
  }

  var changes = List<CableChange>()
  times = outages(pulls, duration)
  for at, time in times {
    invariant changes.size == at and every done in 0..at { changes[done].time == times[done] }

    if time >= duration { break }
    instant = instant_at(time, left, right)
    changes.push(CableChange { instant, time, is_plugged_in: at % 2 == 1 })
  }

  // Without this it takes a longer search than `stet add` gives it.
  proof end_is_in_range(duration, left, right)
  timeline = Timeline { hertz: [left, right], end: instant_at(duration, left, right), changes }
  proof instant_agrees(timeline, duration, duration)
  prove every change in timeline.changes {
    timeline.agrees(change.instant, change.time, left, right)
  } by {
    instant_agrees(timeline, change.time, duration)
  }

  timeline
}

pub fn is_too_long(duration: Duration, left: Hertz, right: Hertz) -> Bool {
  i128(duration.micros()) * max(left, right) > i128(max_cycles) * 1_000_000
}

// The first cycle that doesn't start before `time`.
pub spec fn first_cycle(time: Duration, hertz: Int) -> Int {
  (time.micros() * hertz + 999_999) / 1_000_000
}

// Whether no time is negative, and neither clock would count too far.
pub spec fn is_possible(left: Int, right: Int, pulls: [Pull], duration: Duration) -> Bool {
  duration >= 0s
    and max(first_cycle(duration, left), first_cycle(duration, right)) <= max_cycles
    and every pull in pulls { pull.at >= 0s and (pull.lasting else 0s) >= 0s }
}

// Whether `instant` is just before each clock's first cycle from `time` on.
spec fn Timeline.agrees(self, instant: Instant, time: Duration, left: Int, right: Int) -> Bool {
  instant >= 0
    and @cycle_from(:left, instant) == first_cycle(time, left)
    and @cycle_from(:right, instant) == first_cycle(time, right)
}

// When the cable comes out and goes in, by turns. Pulls that overlap or touch become one.
fn outages(pulls: [Pull], duration: Duration) -> List<Duration> {
  proved require duration >= 0s,
    every pull in pulls { pull.at >= 0s and (pull.lasting else 0s) >= 0s }
  claim result.size % 2 == 0 and every pull in pulls { covers(result, pull, duration) }
  claim has_only(result, pulls, duration)
  claim every time in result { time >= 0s }
  claim every later in 0..result.size {
    every at in 0..later { result[at] <= result[later] }
  }

  var times = List<Duration>()
  sorted = pulls.sorted_by(pull => pull.at)
  for done, pull in sorted {
    invariant times.size % 2 == 0 and every at in 0..done { covers(times, sorted[at], duration) }
    invariant times.size == 0 or (done > 0 and times[times.size - 2] <= sorted[done - 1].at)

    until = pull.at + (pull.lasting else duration)
    if edit times.last() is some(last) and pull.at <= last {
      last = max(last, until)
    } else {
      times.push(pull.at)
      times.push(until)
    }
  }

  times
}

spec fn covers(times: [Duration], pull: Pull, duration: Duration) -> Bool {
  any at in 0..times.size - 1 {
    at % 2 == 0 and times[at] <= pull.at and pull.at + (pull.lasting else duration) <= times[at + 1]
  }
}

spec fn has_only(times: [Duration], pulls: [Pull], duration: Duration) -> Bool {
  every at in 0..times.size - 1 {
    at % 2 == 1 or is_all_pulled(pulls, duration, times[at], times[at + 1])
  }
}

// Whether a pull starts at `from`, and each microsecond in `from..until` is inside some pull.
spec fn is_all_pulled(pulls: [Pull], duration: Duration, from: Duration, until: Duration) -> Bool {
  pulls.any(pull => pull.at == from) and every time: Duration {
    if from <= time < until {
      any pull in pulls { pull.at <= time < pull.at + (pull.lasting else duration) }
    }
  }
}

// Rounding up to a tick keeps the order, since the cable goes first in its tick.
fn instant_at(time: Duration, left: Hertz, right: Hertz) -> Instant {
  proved require time >= 0s
  claim result == instant_for(time, left, right)

  (i128(time.micros()) * left * right + 999_999) / 1_000_000 * instants_per_tick
}

spec fn instant_for(time: Duration, left: Int, right: Int) -> Int {
  (time.micros() * left * right + 999_999) / 1_000_000 * instants_per_tick
}

fn Timeline.instants_per_cycle(self, side: Side) -> Int {
  Int(@hertz[Int(side.other())]) * instants_per_tick
}

pub fn Timeline.instant_of(self, side: Side, cycle: Int) -> Instant {
  i128(cycle) * @instants_per_cycle(side) + 1 + Int(side)
}

// The side's first cycle that isn't before `instant`. Past the end of the run, it's the first cycle
// that won't be run.
pub fn Timeline.cycle_from(self, side: Side, instant: Instant) -> Int {
  require instant >= 0

  claim 0 <= result <= max_cycles
  claim @instant_of(side, result - 1) < min(instant, @end) <= @instant_of(side, result)

  step = @instants_per_cycle(side)
  Int((min(instant, @end) + (step - 2 - Int(side))) / step)
}

// Converts one side's cycles to the other's without dividing. The ratio of the clocks is
// `whole + high / 2^64 + low / 2^128`, but for an error that's too small to matter except in a tie.
// Left wins ties because its ratio is just too low, and right's is never too low.
pub type Converter {
  own: Hertz,
  other: Hertz,
  whole: u32,
  high: u64,
  low: u64,
  is_right: Bool,
  pub readonly end: Int,
}
  claim 0 <= @end <= max_cycles, (@end - 1) * @other <= max_cycles * @own
  claim is_close(ratio(@whole, @high, @low) * @own - (@other << 128), @is_right)

spec fn ratio(whole: Int, high: Int, low: Int) -> Int { (whole << 128) + (high << 64) + low }

spec fn is_close(error: Int, is_right: Bool) -> Bool {
  if is_right { 0 <= error < 1 << 32 } else { -(1 << 32) < error < 0 }
}

pub fn Timeline.converter(self, side: Side) -> Converter {
  claim result.end == @cycle_from(side, @end)
  claim (result.own, result.other) == (@hertz[Int(side)], @hertz[Int(side.other())])
  claim result.is_right == (side == :right)
  claim result.after(0) == Int(side == :right)

  (own, other) = (@hertz[Int(side)], @hertz[Int(side.other())])

  // This is long division, of `other` or of what's 2^-128 less, in digits of 64 bits.
  is_right = side == :right
  (first, digit) = if is_right {
    (i128(other), i128(0))
  } else {
    (i128(other) - 1, i128(u64.max_value()))
  }

  second = (first % own) * (1 << 64) + digit
  third = (second % own) * (1 << 64) + if is_right { i128(own) - 1 } else { digit }
  Converter {
    own,
    other,
    whole: u32(first / own),
    high: u64(second / own),
    low: u64(third / own),
    is_right,
    end: @cycle_from(side, @end),
  }
}

// Whether this side's `cycle` comes before the other's `there`. Left goes first in a tie.
spec fn Converter.precedes(self, cycle: Int, there: Int) -> Bool {
  cycle * @other + Int(@is_right) <= there * @own
}

// What `cycle_after` means, with a division.
pub spec fn Converter.after(self, cycle: Int) -> Int {
  opaque

  claim 0 <= result <= max_cycles + (1 << 33)

  (cycle.clamp(0, @end) * @other + Int(@is_right) + @own - 1) / @own
}

// The other side's first cycle after this one. If this one is past the end, then so is that.
pub inline fn Converter.cycle_after(self, cycle: Int) -> Int {
  proved require cycle >= 0

  claim result == @after(cycle)

  count = u64(min(cycle, @end))
  fraction = count *% @high
  carry = u64(fraction +% count.mul_high(@low) < fraction)
  proof product_is_exact(self, cycle, count, count.mul_high(@high) + carry)
  Int(count * @whole + count.mul_high(@high) + carry + u64(@is_right | (count > 0)))
}

// Whether the two convert between the same clocks, in opposite directions.
pub spec fn Converter.is_opposite_of(self, far: Converter) -> Bool {
  opaque

  (@own, @other, @is_right) == (far.other, far.own, not far.is_right)
    and @precedes(@end - 1, far.end)
    and far.precedes(far.end - 1, @end)
}

// Whether a moment that falls just before this side's `cycle` falls just before the other's
// `there`.
pub spec fn Converter.meets(self, cycle: Int, there: Int) -> Bool {
  (cycle <= 0 or @after(cycle - 1) <= there) and there <= @after(cycle)
}
