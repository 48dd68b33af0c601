// Conservative lookahead: what the handheld that's ahead can know about its port without the other.
//
// A forecast runs a copy of the wire as if the other handheld gave no more commands, and works out
// the first instant at which a command could make that wrong. Until then, it's the truth.

import ./cpu { Reading, View }
import /hardware/ports { Command, Side }
import /hardware/timeline { Instant, Timeline, never_instant }
import ./wire { Wire }

// The first instants at which the other handheld could change what a read returns.
data Doubts { status: Instant = never_instant, register: Instant = never_instant }

// `other_free_from` is the first of the other's cycles in which it could start or drop a transfer.
// It's none while the other is held: asleep on a busy port, sending, or with the cable out.
// `last_first_pulse` is when this side last began a byte, which used up any earlier `listen`.
pub type Forecast {
  wire: Wire,
  side: Side,
  is_other_asleep: Bool,
  other_free_from: Int? = none,
  last_first_pulse: Instant = 0,
  doubts: Doubts = Doubts {},
}

// `wire` has been advanced through `now`, which is when the other's next instruction starts.
pub fn Forecast.new(
  timeline: Timeline,
  wire: Wire,
  side: Side,
  now: Instant,
  is_other_asleep: Bool,
) -> Forecast {
  var forecast = Forecast { wire, side, is_other_asleep }
  forecast.watch_other(timeline, now)
  forecast
}

pub fn Forecast.advance(edit self, timeline: Timeline, instant: Instant) {
  while @wire.next_event() <= instant {
    now = @wire.next_event()
    if now == @wire.next_pulses[Int(@side)].instant and @wire.serial.port(@side).pulses == 0 {
      @last_first_pulse = now
    }

    @wire.step(timeline, _ => {})

    // A pull ends the transfer, so what wasn't in doubt by then never will be.
    if not @wire.serial.is_plugged_in {
      if @doubts.status > now { @doubts.status = never_instant }
      if @doubts.register > now { @doubts.register = never_instant }
    }

    @watch_other(timeline, now)
  }
}

// Whether a port is sending never depends on the other handheld, and a command that it accepts
// replaces all of its state. So a command never has to wait, and it clears any doubt. Returns
// whether it started a transfer.
pub fn Forecast.obey(edit self, timeline: Timeline, cycle: Int, command: Command) -> Bool {
  now = timeline.instant_of(@side, cycle)
  @advance(timeline, now)
  if @wire.serial.port(@side).mode == :sending { return false }

  @wire.obey(timeline, @side, cycle, command)
  @doubts = Doubts {}
  @raise_doubts(timeline, now)
  @wire.serial.port(@side).is_busy()
}

// A reading that's in doubt has already expired.
pub fn Forecast.view(self, timeline: Timeline) -> View {
  near = @wire.serial.port(@side)
  next_event = @wire.next_event()
  View {
    status: Reading {
      value: near.mode.code,
      until: timeline.cycle_from(@side, min(next_event, @doubts.status)),
    },
    register: Reading {
      value: near.register,
      until: timeline.cycle_from(@side, min(next_event, @doubts.register)),
    },
  }
}

fn Forecast.watch_other(edit self, timeline: Timeline, now: Instant) {
  far = @wire.serial.port(@side.other())
  if not far.is_busy() { @is_other_asleep = false }

  if @is_other_asleep or far.mode == :sending or not @wire.serial.is_plugged_in {
    @other_free_from = none
  } else if @other_free_from is none {
    @other_free_from = timeline.cycle_from(@side.other(), now)
    @raise_doubts(timeline, now)
  }
}

// Only a transfer that's under way can be affected, and only by a handheld that's free.
fn Forecast.raise_doubts(edit self, timeline: Timeline, now: Instant) {
  free_from = @other_free_from else return
  match @wire.serial.port(@side).mode {
    :listening => @doubts = @listener_doubts(timeline, free_from, now)
    :sending => @doubts = @sender_doubts(timeline, free_from)
    :receiving => panic("a receiver's sender is held")
    :done | :idle | :unanswered | :pulled => {}
  }
}

// The other could send as soon as it's free. A listener's register would change at the first pulse,
// but its status not until the eighth.
fn Forecast.listener_doubts(self, timeline: Timeline, free_from: Int, now: Instant) -> Doubts {
  (other, gap) = (@side.other(), Int(@wire.cycles_per_pulse))
  first_pulse = max(free_from + gap, timeline.cycle_from(other, now))
  Doubts {
    status: timeline.instant_of(other, first_pulse + 7 * gap),
    register: timeline.instant_of(other, first_pulse),
  }
}

// The other could join before the first pulse, or leave after it. Either way, a sender stays busy
// until the eighth.
fn Forecast.sender_doubts(self, timeline: Timeline, free_from: Int) -> Doubts {
  (near, far) = (@wire.serial.port(@side), @wire.serial.port(@side.other()))
  (next, gap) = (@wire.next_pulses[Int(@side)], Int(@wire.cycles_per_pulse))
  first_listen = max(free_from, timeline.cycle_from(@side.other(), @last_first_pulse))
  could_join = near.pulses == 0 and timeline.instant_of(@side.other(), first_listen) < next.instant
  if not could_join and far.mode != :receiving { return Doubts {} }

  // The line floats high, so leaving doesn't show until the other would have sent a 0.
  sure_pulses = if could_join { 0 } else { (~far.register).leading_zeros() }
  pulses_left = 8 - near.pulses
  Doubts {
    status: timeline.instant_of(@side, next.cycle + (pulses_left - 1) * gap),
    register: if sure_pulses < pulses_left {
      timeline.instant_of(@side, next.cycle + sure_pulses * gap)
    } else {
      never_instant
    },
  }
}
