// The times that are fixed before a stretch starts, on one handheld's clock.

must not panic

import ../hardware/cpu { max_cycles }
import ../hardware/ports { Side }
import ../hardware/timeline { Converter, Timeline, converters_are_opposite, instants_meet }
import ../hardware/wire { PulseCycles }

// This is after every cycle of any run, and leaves room to add a byte's time.
pub const never_cycle = 3 << 61

pub type Cycle = Int where 0 <= it <= never_cycle

// A moment, as the first cycle from then on this handheld's clock and on the other's.
pub data Mark { here: Cycle = never_cycle, there: Cycle = never_cycle }

pub data Outage { from: Mark = Mark {}, until: Mark = Mark {} }

// `outages` ends with one that never comes.
pub type Timing {
  pub readonly side: Side,
  pub readonly cycles_per_pulse: PulseCycles,
  pub readonly converter: Converter,
  pub readonly outages: List<Outage>,
}
  claim @outages.size > 0 and @outages[@outages.size - 1] == Outage {}
  claim every at in 0..@outages.size - 1 { @outages[at].from != Mark {} }
  claim every outage in @outages {
    is_true(@converter, outage.from) and is_true(@converter, outage.until)
  }
  claim every outage in @outages { outage.from.is_by(outage.until) }
  claim every later in 0..@outages.size {
    every at in 0..later { @outages[at].until.is_by(@outages[later].from) }
  }

pub spec fn is_true(converter: Converter, mark: Mark) -> Bool {
  mark == Mark {}
    or (mark.here <= converter.end
      and mark.there <= max_cycles
      and converter.meets(mark.here, mark.there))
}

pub spec fn Mark.is_by(self, later: Mark) -> Bool { @here <= later.here and @there <= later.there }

pub spec fn Mark.mirrors(self, far: Mark) -> Bool { @here == far.there and @there == far.here }

// Whether these are the two sides of one stretch.
pub spec fn Timing.faces(self, far: Timing) -> Bool {
  @side != far.side
    and @converter.is_opposite_of(far.converter)
    and far.converter.is_opposite_of(@converter)
    and @outages.size == far.outages.size
    and every at in 0..@outages.size {
      @outages[at].from.mirrors(far.outages[at].from)
        and @outages[at].until.mirrors(far.outages[at].until)
    }
}

// Whether it has the timeline's clock and this time between pulses, and each of the cable's changes
// takes effect in this handheld's first cycle from then on.
pub spec fn Timing.keeps_to(self, timeline: Timeline, cycles_per_pulse: PulseCycles) -> Bool {
  @converter == timeline.converter(@side)
    and @cycles_per_pulse == cycles_per_pulse
    and @outages.size == (timeline.changes.size + 1) / 2 + 1
    and every at, change in timeline.changes {
      (if at % 2 == 0 { @outages[at / 2].from } else { @outages[at / 2].until }).here
        == timeline.cycle_from(@side, change.instant)
    }
}

// Left's and right's.
pub fn timings(timeline: Timeline, cycles_per_pulse: PulseCycles) -> (Timing, Timing) {
  claim result.0.side == :left and result.0.faces(result.1) and result.1.faces(result.0)
  claim result.1.converter.after(0) > 0  // Left's first cycle comes first.
  claim result.0.keeps_to(timeline, cycles_per_pulse)
    and result.1.keeps_to(timeline, cycles_per_pulse)

  proof converters_are_opposite(timeline, :left)
  proof converters_are_opposite(timeline, :right)
  (Timing.new(timeline, :left, cycles_per_pulse), Timing.new(timeline, :right, cycles_per_pulse))
}

fn Timing.new(timeline: Timeline, side: Side, cycles_per_pulse: PulseCycles) -> Timing {
  claim result.side == side
    and result.cycles_per_pulse == cycles_per_pulse
    and result.converter == timeline.converter(side)
  claim result.outages.size == (timeline.changes.size + 1) / 2 + 1
  claim every at, outage in result.outages {
    outage.from == mark_of(timeline, side, 2 * at)
      and outage.until == mark_of(timeline, side, 2 * at + 1)
  }

  outages = List.filled_by((timeline.changes.size + 1) / 2 + 1, at => Outage {
    from: mark_of(timeline, side, 2 * at),
    until: mark_of(timeline, side, 2 * at + 1),
  })

  prove every later in 0..2 * outages.size {
    every at in 0..later {
      mark_of(timeline, side, at).is_by(mark_of(timeline, side, later))
    }
  }

  Timing { side, cycles_per_pulse, converter: timeline.converter(side), outages }
}

// When the cable changes for the time numbered `at`, which may be never.
fn mark_of(timeline: Timeline, side: Side, at: Int) -> Mark {
  claim is_true(timeline.converter(side), result)
  claim (result == Mark {}) == not (0 <= at < timeline.changes.size)

  change = timeline.changes.get(at) else return Mark {}
  proof instants_meet(timeline, side, change.instant)
  Mark {
    here: timeline.cycle_from(side, change.instant),
    there: timeline.cycle_from(side.other(), change.instant),
  }
}

pub fn Timing.without_outages(self) -> Timing {
  Timing {
    side: @side,
    cycles_per_pulse: @cycles_per_pulse,
    converter: @converter,
    outages: [Outage {}],
  }
}

// The first cycle that isn't run.
pub inline fn Timing.end(self) -> Int { @converter.end }

// The other handheld's first cycle after this one's `cycle`.
pub inline fn Timing.cycle_there(self, cycle: Int) -> Cycle {
  proved require cycle >= 0

  claim result == @converter.after(cycle)

  @converter.cycle_after(cycle)
}

// When the cable last went in before the outage numbered `outage`.
pub inline fn Timing.plugged_in(self, outage: Size) -> Mark {
  proved require outage < @outages.size

  if outage == 0 { Mark { here: 0, there: 0 } } else { @outages[outage - 1].until }
}
