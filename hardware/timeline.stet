// Puts both handhelds' cycles and the cable's pulls in one exact order, with no rounding.

import ./cpu { max_cycles }
import ./serial { Side }

pub type Hertz = u32 where it >= 1

// The cable comes out `at` this time, and goes back in `lasting` later, or never.
pub data Pull { at: Duration, lasting: Duration? = none }

// `invalid_pull` holds a position in the list of pulls.
pub type TimingError = negative_duration | too_long | invalid_pull(Size)

pub TimingError is Shown {
  fn text(self) -> Text {
    match self {
      :negative_duration => "a run can't have a negative duration"
      :too_long => "a run can't be longer than 2^62 cycles"
      :invalid_pull(position) => "pulls[{position}] has a negative time"
    }
  }
}

// A tick is 1 / (left hertz * right hertz) of a second, so every cycle starts on one. Each tick has
// three instants, which settle ties: one for the cable, then one for left and one for right.
pub type Instant = i128

const instants_per_tick = 3

pub const never_instant: Instant = i128.max_value()

pub data CableChange { instant: Instant, time: Duration, is_plugged_in: Bool }

// `end` is the last instant of the run, and `changes` are in order and alternate out and in.
pub type Timeline {
  instants_per_cycle: [Int; 2],
  pub readonly end: Instant,
  pub readonly changes: List<CableChange>,
}

pub fn Timeline.new(left: Hertz, right: Hertz, pulls: [Pull], duration: Duration) -> Timeline
    fails TimingError {
  if duration < 0s { fail :negative_duration }
  if i128(duration.micros()) * max(left, right) > i128(max_cycles) * 1_000_000 { fail :too_long }
  if pulls.find_where(pull => pull.at < 0s or (pull.lasting else 0s) < 0s) is some(position) {
    fail :invalid_pull(position)
  }

  var changes = List<CableChange>()
  for (from, until) in outages(pulls, duration) {
    for (time, is_plugged_in) in [(from, false), (until, true)] {
      if time < duration {
        changes.push(CableChange { instant: instant_at(time, left, right), time, is_plugged_in })
      }
    }
  }

  Timeline {
    instants_per_cycle: [Int(right) * instants_per_tick, Int(left) * instants_per_tick],
    end: instant_at(duration, left, right),
    changes,
  }
}

// When the cable is out, in order. Pulls that overlap or touch become one.
fn outages(pulls: [Pull], duration: Duration) -> List<(Duration, Duration)> {
  var merged = List<(Duration, Duration)>()
  for pull in pulls.sorted_by(pull => pull.at) {
    until = pull.at + (pull.lasting else duration)
    if edit merged.last() is some(last) and pull.at <= last.1 {
      last.1 = max(last.1, until)
    } else {
      merged.push((pull.at, until))
    }
  }

  merged
}

// Rounding up to a tick keeps the order, since the cable goes first in its tick.
fn instant_at(time: Duration, left: Hertz, right: Hertz) -> Instant {
  (i128(time.micros()) * left * right + 999_999) / 1_000_000 * instants_per_tick
}

// Converts one side's cycles to the other's without dividing. The ratio of the clocks is
// `whole + high / 2^64 + low / 2^128`, but for an error that's too small to matter except in a tie.
// Left wins ties because its ratio is just too low, and right's is never too low.
pub type Converter { whole: u32, high: u64, low: u64, is_right: Bool, end: Int }

pub fn Timeline.converter(self, side: Side) -> Converter {
  own = i128(@instants_per_cycle[Int(side.other())] / instants_per_tick)
  other = i128(@instants_per_cycle[Int(side)] / instants_per_tick)

  // This is long division, of `other` or of what's 2^-128 less, in digits of 64 bits.
  is_right = side == :right
  (first, digit) = if is_right { (other, i128(0)) } else { (other - 1, i128(u64.max_value())) }
  second = ((first % own) << 64) + digit
  third = ((second % own) << 64) + if is_right { own - 1 } else { digit }
  Converter {
    whole: u32(first / own),
    high: u64(second / own),
    low: u64(third / own),
    is_right,
    end: @cycle_from(side, @end),
  }
}

// The other side's first cycle after this one. If this one is past the end, then so is that.
pub inline fn Converter.cycle_after(self, cycle: Int) -> Int {
  count = u64(min(cycle, @end))
  fraction = count *% @high
  carry = u64(fraction +% count.mul_high(@low) < fraction)
  Int(count * @whole + count.mul_high(@high) + carry + u64(@is_right | (count > 0)))
}

pub fn Timeline.instant_of(self, side: Side, cycle: Int) -> Instant {
  i128(cycle) * @instants_per_cycle[Int(side)] + 1 + Int(side)
}

// The side's first cycle that isn't before `instant`. Past the end of the run, it's the first cycle
// that won't be run.
pub fn Timeline.cycle_from(self, side: Side, instant: Instant) -> Int {
  require instant >= 0

  step = @instants_per_cycle[Int(side)]
  Int((min(instant, @end) + (step - 2 - Int(side))) / step)
}
