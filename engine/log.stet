// Writes the wire log from the two lines, behind both handhelds, and drops what it has used up.

must not panic

import ./line { Line, Send }
import ./timing { Cycle, Timing, never_cycle }
import ../hardware/ports { PulseCount, Side }
import ../hardware/transfer { Transfer }
import ../hardware/timeline { CableChange }
import ../hardware/wire { CutOff, Event, Pulse, PulseCycles, Swap }

// How far the log has got through one line: the send that's next, how many of its pulses are
// written, and where to resume the search for its listener.
pub data Cursor { send: Size = 0, pulses: PulseCount = 0, listen: Size = 0 } where pulses < 8

// `outage` is the first that isn't written yet. What happened before the time `from` was written
// in an earlier stretch. `abandoned` has each side's byte that a reset has cut off since the last.
pub data WireLog {
  changes: List<CableChange>,
  from: Duration = 0s,
  events: List<Event> = [],
  outage: Size = 0,
  cursors: [Cursor; 2] = [Cursor {}; 2],
  abandoned: [CutOff?; 2] = [none, none],
}

pub spec fn WireLog.is_for(self, timing: Timing) -> Bool {
  @outage < timing.outages.size == (@changes.size + 1) / 2 + 1
}

// How many of a line's sends are written whole.
pub spec fn WireLog.written(self, near: Line) -> Int { @cursors[Int(near.timing.side)].send }

// Whether the log has kept behind both handhelds in writing `near`'s sends.
pub spec fn WireLog.is_behind(self, near: Line, far: Line) -> Bool {
  @written(near) <= near.sends.size
    and every at in 0..@written(near) { near.is_past(far, near.sends[at]) }
}

// The swaps that a log reports for one sender.
pub spec fn swaps_in(events: [Event], sender: Side) -> [Swap] {
  events.flat_map(event => if event is :swapped(swap) and swap.sender == sender {
    [swap]
  } else {
    []
  })
}

// The swaps that `near`'s sends in `from..until` come to.
pub spec fn swaps_between(near: Line, far: Line, from: Int, until: Int) -> [Swap] {
  if not 0 <= from <= until <= near.sends.size { return [] }
  near.sends[from..until].flat_map(send => swap_of(near, far, send))
}

pub spec fn swap_of(near: Line, far: Line, send: Send) -> [Swap] {
  opaque

  listen = far.listens.first_where(listen => listen.completes(send)) else return []
  [Swap { sender: near.timing.side, sent: send.byte, answer: listen.byte }]
}

// Whether the log has the swaps of `near`'s written sends, after the `earlier` ones, and no others.
pub spec fn WireLog.reports(self, near: Line, far: Line, earlier: [Swap]) -> Bool {
  swaps_in(@events, near.timing.side) == earlier + swaps_between(near, far, 0, @written(near))
}

spec fn WireLog.pulses_left(self, near: Line) -> Int {
  8 * (near.sends.size - @written(near)) - @cursors[Int(near.timing.side)].pulses + 8
}

// Starts a stretch, with lines that were carried over. A send that's partly written is now its
// line's first. The bytes that were abandoned end before all else, and left's before right's.
pub fn WireLog.resume(edit self, take changes: List<CableChange>, from: Duration) {
  (@changes, @from, @outage) = (changes, from, 0)
  @cursors = [Cursor { pulses: @cursors[0].pulses }, Cursor { pulses: @cursors[1].pulses }]
  for edit byte in @abandoned {
    if byte.take() is some(ending) { @events.push(:cut_off(ending)) }
  }
}

// Gives up on the byte that a stretch left `sender` in the middle of. The next one reports that.
pub fn WireLog.abandon_send(edit self, sender: Side) {
  edit cursor = @cursors[Int(sender)]
  @abandoned[Int(sender)] = CutOff { sender, pulses: cursor.pulses }
  cursor.pulses = 0
}

// Writes all that has happened before both lines' positions.
pub fn WireLog.catch_up(edit self, left: Line, right: Line) {
  proved require left.timing.faces(right.timing), right.timing.faces(left.timing)
  proved require @is_for(left.timing), @written(left) == 0, @written(right) == 0

  spec left_swaps = swaps_in(old @events, left.timing.side)
  spec right_swaps = swaps_in(old @events, right.timing.side)

  claim terminates
  claim @is_for(left.timing) and @is_behind(left, right) and @is_behind(right, left)

  // It says `swapped` for each send that a listen completes, with both bytes, and for no other.
  claim @reports(left, right, left_swaps) and @reports(right, left, right_swaps)

  (left_horizon, right_horizon) = (left.horizon(right), right.horizon(left))
  loop {
    invariant @is_for(left.timing) and @is_behind(left, right) and @is_behind(right, left)
    invariant @reports(left, right, left_swaps) and @reports(right, left, right_swaps)
    decreases (left.timing.outages.size - @outage, @pulses_left(left) + @pulses_left(right))

    (left_pulse, right_pulse) = (@next_pulse(left), @next_pulse(right))
    if left_pulse == never_cycle and right_pulse == never_cycle {
      if left_horizon < left.timing.outages[@outage].from.here { break }
      if right_horizon < right.timing.outages[@outage].from.here { break }
      @write_outage(left, right)
    } else if left_pulse < right.timing.cycle_there(right_pulse) {
      if left_pulse >= left_horizon { break }
      @write_pulses(left, right, min(left_horizon, right.timing.cycle_there(right_pulse)))
    } else {
      if right_pulse >= right_horizon { break }
      @write_pulses(right, left, min(right_horizon, left.timing.cycle_there(left_pulse)))
    }
  }
}

// The cycle of a line's next pulse, if it has one before the next outage.
inline fn WireLog.next_pulse(self, near: Line) -> Cycle {
  cursor = @cursors[Int(near.timing.side)]
  send = near.sends.get(cursor.send) else return never_cycle
  cycle = send.first + cursor.pulses * near.timing.cycles_per_pulse
  if send.outage == @outage and cycle < send.cut { cycle } else { never_cycle }
}

// Writes a line's pulses up to the cycle `limit` or the next outage, and how each byte ended.
fn WireLog.write_pulses(edit self, near: Line, far: Line, limit: Int) {
  proved require near.timing.faces(far.timing), @is_behind(near, far)
  proved require @next_pulse(near) < limit <= near.horizon(far)

  claim terminates
  claim @is_behind(near, far) and @pulses_left(near) < (old self).pulses_left(near)
  claim @cursors[Int(far.timing.side)] == old @cursors[Int(far.timing.side)]
  claim swaps_in(@events, far.timing.side) == swaps_in(old @events, far.timing.side)
  claim swaps_in(@events, near.timing.side)
    == swaps_in(old @events, near.timing.side)
      + swaps_between(near, far, (old self).written(near), @written(near))
  claim @written(near) >= (old self).written(near)

  sender = near.timing.side
  var cursor = @cursors[Int(sender)]
  spec start = cursor
  while near.sends.get(cursor.send) is some(send) and send.outage == @outage {
    invariant start.send <= cursor.send <= near.sends.size
    invariant cursor.send > start.send or cursor.pulses == start.pulses
    invariant cursor.send == start.send or cursor.pulses == 0
    invariant every at in 0..cursor.send { near.is_past(far, near.sends[at]) }
    invariant swaps_in(@events, far.timing.side) == swaps_in(old @events, far.timing.side)
    invariant swaps_in(@events, sender)
      == swaps_in(old @events, sender) + swaps_between(near, far, start.send, cursor.send)
    decreases near.sends.size - cursor.send

    transfer = near.transfer(far, send, far.listen_for(send, edit cursor.listen))
    pulses = near.pulses_before(send, limit)
    write_byte(
      edit @events,
      sender,
      send.first,
      near.timing.cycles_per_pulse,
      transfer,
      cursor.pulses,
      pulses,
    )
    if pulses < 8 {
      cursor.pulses = pulses
      break
    }

    prove swap_of(near, far, send)
      == if transfer.answered == 8 {
        [Swap { sender, sent: transfer.sent, answer: transfer.answer }]
      } else {
        []
      }

    (cursor.send, cursor.pulses) = (cursor.send + 1, 0)
  }

  @cursors[Int(sender)] = cursor
}

// Writes the pulses in `from..until` of a byte whose first is in the cycle `first`, and how it
// ended if that's all of them.
inline fn write_byte(
  edit events: List<Event>,
  sender: Side,
  first: Cycle,
  cycles_per_pulse: PulseCycles,
  transfer: Transfer,
  from: PulseCount,
  until: PulseCount,
) {
  spec is_swapped = until == 8 and transfer.answered == 8
  claim swaps_in(events, sender.other()) == swaps_in(old events, sender.other())
  claim swaps_in(events, sender)
    == swaps_in(old events, sender)
      + if is_swapped {
        [Swap { sender, sent: transfer.sent, answer: transfer.answer }]
      } else {
        []
      }

  swap = Swap { sender, sent: transfer.sent, answer: transfer.answer }
  if until - from == 8 and transfer.answered == 8 {
    // Most bytes are written whole and answered, and this loop can be unrolled.
    for at in 0..8 {
      mask = u8(0x80) >> at
      (sent, answer) = ((transfer.sent & mask) != 0, (transfer.answer & mask) != 0)
      events.push(:pulse(Pulse { sender, cycle: first + at * cycles_per_pulse, sent, answer }))
    }

    return events.push(:swapped(swap))
  }

  for at in from..until {
    invariant every side: Side { swaps_in(events, side) == swaps_in(old events, side) }

    mask = u8(0x80) >> at
    answer = if at < transfer.answered { (transfer.answer & mask) != 0 } else { none }
    sent = (transfer.sent & mask) != 0
    events.push(:pulse(Pulse { sender, cycle: first + at * cycles_per_pulse, sent, answer }))
  }

  if until == 8 {
    events.push(if transfer.answered == 8 { :swapped(swap) } else { :unanswered(sender) })
  }
}

// Nothing happens on the wire while the cable is out, so its return is written at once.
fn WireLog.write_outage(edit self, left: Line, right: Line) {
  proved require left.timing.faces(right.timing), right.timing.faces(left.timing)
  proved require @is_for(left.timing), @is_behind(left, right), @is_behind(right, left)
  proved require @next_pulse(left) == never_cycle, @next_pulse(right) == never_cycle
  proved require left.timing.outages[@outage].from.here <= left.horizon(right)
  proved require right.timing.outages[@outage].from.here <= right.horizon(left)

  claim @outage == old @outage + 1 and @is_for(left.timing)
  claim @is_behind(left, right) and @is_behind(right, left)
  claim every side: Side { swaps_in(@events, side) == swaps_in(old @events, side) }
  claim swaps_between(left, right, 0, @written(left))
    == swaps_between(left, right, 0, (old self).written(left))
  claim swaps_between(right, left, 0, @written(right))
    == swaps_between(right, left, 0, (old self).written(right))

  // The last outage never comes, so both handhelds can't have got to it.
  prove @outage < left.timing.outages.size - 1
  pulled_at = @changes[2 * @outage].time
  if pulled_at >= @from { @events.push(:unplugged(pulled_at)) }
  @write_cut_off(left, right)
  @write_cut_off(right, left)
  if @changes.get(2 * @outage + 1) is some(change) { @events.push(:plugged_in(change.time)) }
  @outage += 1
}

fn WireLog.write_cut_off(edit self, near: Line, far: Line) {
  proved require near.timing.faces(far.timing), @is_for(near.timing), @is_behind(near, far)
  proved require @next_pulse(near) == never_cycle
  proved require near.timing.outages[@outage].from.here <= near.horizon(far)
  proved require near.timing.outages[@outage].from.there <= far.horizon(near)

  claim @is_behind(near, far)
  claim @cursors[Int(far.timing.side)] == old @cursors[Int(far.timing.side)]
  claim every side: Side { swaps_in(@events, side) == swaps_in(old @events, side) }
  claim swaps_between(near, far, 0, @written(near))
    == swaps_between(near, far, 0, (old self).written(near))

  edit cursor = @cursors[Int(near.timing.side)]
  send = near.sends.get(cursor.send) else return
  if send.outage != @outage { return }

  prove send.last >= send.cut
  prove swap_of(near, far, send) == []
  @events.push(:cut_off(CutOff { sender: near.timing.side, pulses: cursor.pulses }))
  (cursor.send, cursor.pulses) = (cursor.send + 1, 0)
}

// Drops `near`'s sends that are written, and `far`'s listens that no other send could need.
pub fn WireLog.drop_written(edit self, edit near: Line, edit far: Line) {
  proved require near.timing.faces(far.timing), @is_behind(near, far), not near.is_task_past(far)
  proved require not far.is_task_past(near)

  claim @written(near) == 0
  claim near.sends == (old near.sends)[(old self).written(near)..]
  claim @cursors[Int(far.timing.side)] == old @cursors[Int(far.timing.side)]

  // A port that's still listening keeps the send that it has joined.
  claim if far.task is :listening {
    far.last_listen() == (old far).last_listen() and every send in old near.sends {
      if far.last_listen().joins(send) { near.sends.has(send) }
    }
  }

  // Each send that's left keeps its listener, and so would any that's given later.
  claim every listen in old far.listens {
    far.listens.has(listen)
      or (listen.until < far.horizon(near) and every send in near.sends { not listen.joins(send) })
  }

  edit cursor = @cursors[Int(near.timing.side)]
  near.drop_sends(cursor.send)

  // The first send may be open for a very long time, so it keeps only the listen that joins it.
  second_closes = near.sends.get(1)?.open_until else never_cycle
  far.drop_listens(min(far.horizon(near), second_closes), near.sends.first())
  (cursor.send, cursor.listen) = (0, 0)
}
