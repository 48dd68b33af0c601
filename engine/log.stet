// Writes the wire log from the two lines, behind both handhelds, and drops what it has used up.

import ./line { Line, Send }
import ./timing { never_cycle }
import ../hardware/serial { PulseCount, Side }
import ../hardware/transfer { Transfer }
import ../hardware/timeline { CableChange }
import ../hardware/wire { CutOff, Event, Pulse, Swap }

// How far the log has got through one line: the send that's next, how many of its pulses are
// written, and where to resume the search for its listener.
data Place { send: Size = 0, pulses: PulseCount = 0, listen: Size = 0 }

// `outage` is the first that isn't written yet.
pub data WireLog {
  changes: List<CableChange>,
  events: List<Event> = [],
  outage: Size = 0,
  places: [Place; 2] = [Place {}; 2],
}

// The first of `near`'s cycles that isn't behind both handhelds.
fn horizon(near: Line, far: Line) -> Int {
  min(min(near.position, near.timing.end()), far.timing.cycle_there(far.position))
}

// Writes all that has happened before both lines' positions.
pub fn WireLog.catch_up(edit self, left: Line, right: Line) {
  (left_horizon, right_horizon) = (horizon(left, right), horizon(right, left))
  loop {
    (left_pulse, right_pulse) = (@next_pulse(left), @next_pulse(right))
    if left_pulse == never_cycle and right_pulse == never_cycle {
      if left_horizon < left.timing.outages[@outage].from.here { break }
      if right_horizon < right.timing.outages[@outage].from.here { break }
      @write_outage(left, right)
    } else if left_pulse < right.timing.cycle_there(right_pulse) {
      if left_pulse >= left_horizon { break }
      @write_pulses(left, right, min(left_horizon, right.timing.cycle_there(right_pulse)))
    } else {
      if right_pulse >= right_horizon { break }
      @write_pulses(right, left, min(right_horizon, left.timing.cycle_there(left_pulse)))
    }
  }
}

// The cycle of a line's next pulse, if it has one before the next outage.
inline fn WireLog.next_pulse(self, near: Line) -> Int {
  place = @places[Int(near.timing.side)]
  send = near.sends.get(place.send) else return never_cycle
  cycle = send.first + place.pulses * near.timing.gap
  if send.outage == @outage and cycle < send.cut { cycle } else { never_cycle }
}

// Writes a line's pulses up to the cycle `limit` or the next outage, and how each byte ended.
fn WireLog.write_pulses(edit self, near: Line, far: Line, limit: Int) {
  (sender, gap) = (near.timing.side, Int(near.timing.gap))
  var place = @places[Int(sender)]
  while near.sends.get(place.send) is some(send) and send.outage == @outage {
    transfer = near.transfer(far, send, far.listen_for(send, edit place.listen))
    pulses = near.pulses_before(send, limit)
    if pulses - place.pulses == 8 and transfer.answered == 8 {
      @write_swap(sender, send.first, gap, transfer)
      place.send += 1
      continue
    }

    for at in place.pulses..pulses {
      mask = u8(0x80) >> at
      answer = if at < transfer.answered { (transfer.answer & mask) != 0 } else { none }
      sent = (send.byte & mask) != 0
      @events.push(:pulse(Pulse { sender, cycle: send.first + at * gap, sent, answer }))
    }

    if pulses < 8 {
      place.pulses = pulses
      break
    }

    swap = Swap { sender, sent: transfer.sent, answer: transfer.answer }
    @events.push(if transfer.answered == 8 { :swapped(swap) } else { :unanswered(sender) })
    (place.send, place.pulses) = (place.send + 1, 0)
  }

  @places[Int(sender)] = place
}

// Writes a whole byte that was answered, as most are, in a loop that can be unrolled.
inline fn WireLog.write_swap(edit self, sender: Side, first: Int, gap: Int, transfer: Transfer) {
  for at in 0..8 {
    mask = u8(0x80) >> at
    (sent, answer) = ((transfer.sent & mask) != 0, (transfer.answer & mask) != 0)
    @events.push(:pulse(Pulse { sender, cycle: first + at * gap, sent, answer }))
  }

  @events.push(:swapped(Swap { sender, sent: transfer.sent, answer: transfer.answer }))
}

// Nothing happens on the wire while the cable is out, so its return is written at once.
fn WireLog.write_outage(edit self, left: Line, right: Line) {
  @events.push(:unplugged(@changes[2 * @outage].time))
  @write_cut_off(left)
  @write_cut_off(right)
  if @changes.get(2 * @outage + 1) is some(change) { @events.push(:plugged_in(change.time)) }
  @outage += 1
}

fn WireLog.write_cut_off(edit self, near: Line) {
  edit place = @places[Int(near.timing.side)]
  if near.sends.get(place.send)?.outage != @outage { return }

  @events.push(:cut_off(CutOff { sender: near.timing.side, pulses: place.pulses }))
  (place.send, place.pulses) = (place.send + 1, 0)
}

// Drops `near`'s sends that are written, and `far`'s listens that no other send could need.
pub fn WireLog.drop_written(edit self, edit near: Line, edit far: Line) {
  edit place = @places[Int(near.timing.side)]
  near.drop_sends(place.send)
  far.drop_listens(horizon(far, near), near.sends.first())
  (place.send, place.listen) = (0, 0)
}
