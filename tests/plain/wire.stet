// The serial ports as time passes: when each pulse is due, and what goes in the wire log. A Wire
// owns no memory, so it's cheap to copy one and run the copy ahead.

import /hardware/ports { Command, Side }
import /hardware/wire { CutOff, Event, Pulse, PulseCycles, Swap }
import /hardware/timeline { Instant, Timeline, never_instant }
import /model/serial { Serial }

// A moment on one side's clock.
pub data Due { cycle: Int, instant: Instant }

const not_due = Due { cycle: 0, instant: never_instant }

pub type Wire {
  pub readonly serial: Serial,
  pub readonly cycles_per_pulse: PulseCycles,
  pub readonly next_pulses: [Due; 2],
  changes_made: Size,
  next_change: Instant,
}

pub fn Wire.new(timeline: Timeline, cycles_per_pulse: PulseCycles) -> Wire {
  Wire {
    serial: Serial.new(),
    cycles_per_pulse,
    next_pulses: [not_due; 2],
    changes_made: 0,
    next_change: timeline.changes.first()?.instant else never_instant,
  }
}

// When the wire next changes by itself.
pub fn Wire.next_event(self) -> Instant {
  min(@next_change, min(@next_pulses[0].instant, @next_pulses[1].instant))
}

// The wire must already have been advanced through the command's cycle.
pub fn Wire.obey(edit self, timeline: Timeline, side: Side, cycle: Int, command: Command) {
  was_sending = @serial.port(side).mode == :sending
  @serial.obey(side, command)
  if not was_sending { @plan_pulse(timeline, side, cycle) }
}

pub fn Wire.reset(edit self, side: Side, record: fn(Event)) {
  near = @serial.port(side)
  if near.mode == :sending {
    record(:cut_off(CutOff { sender: side, pulses: near.pulses }))
  }

  @serial.reset(side)
  @next_pulses[Int(side)] = not_due
}

// Makes every event happen up to and including `instant`.
pub fn Wire.advance(edit self, timeline: Timeline, instant: Instant, record: fn(Event)) {
  while @next_event() <= instant { @step(timeline, record) }
}

// Makes the next event happen.
pub fn Wire.step(edit self, timeline: Timeline, record: fn(Event)) {
  require @next_event() != never_instant

  if @next_event() == @next_change { return @change_cable(timeline, record) }

  sender: Side = if @next_event() == @next_pulses[0].instant { :left } else { :right }
  cycle = @next_pulses[Int(sender)].cycle
  bits = @serial.pulse(sender)
  @plan_pulse(timeline, sender, cycle)

  record(:pulse(Pulse { sender, cycle, sent: bits.sent, answer: bits.answer }))
  near = @serial.port(sender)
  if near.mode == :done {
    record(:swapped(Swap { sender, sent: near.offered, answer: near.register }))
  } else if near.mode == :unanswered {
    record(:unanswered(sender))
  }
}

fn Wire.plan_pulse(edit self, timeline: Timeline, side: Side, now: Int) {
  cycle = now + @cycles_per_pulse
  @next_pulses[Int(side)] = if @serial.port(side).mode == :sending {
    Due { cycle, instant: timeline.instant_of(side, cycle) }
  } else {
    not_due
  }
}

pub fn Wire.look_for_change(edit self, timeline: Timeline) {
  @next_change = timeline.changes.get(@changes_made)?.instant else never_instant
}

fn Wire.change_cable(edit self, timeline: Timeline, record: fn(Event)) {
  change = timeline.changes[@changes_made]
  @changes_made += 1
  @look_for_change(timeline)
  if change.is_plugged_in {
    @serial.plug_in()
    return record(:plugged_in(change.time))
  }

  record(:unplugged(change.time))
  for sender in Side.all {
    near = @serial.port(sender)
    if near.mode == :sending { record(:cut_off(CutOff { sender, pulses: near.pulses })) }
  }

  @serial.unplug()
  @next_pulses = [not_due; 2]
}
