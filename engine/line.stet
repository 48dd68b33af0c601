// One handheld's end of the cable: the sends and listens that it has started, on its own clock.
//
// Whether a port is sending never depends on the other handheld, so a command never has to wait.
// What came of it is worked out from the two lines, a whole byte at a time.

must not panic

part proofs/line

import ./timing { Cycle, Timing, never_cycle }
import ../hardware/ports { Command, Port, PulseCount }
import ../hardware/transfer { Transfer }

// `first` and `last` are when its pulses are due, and `cut` is when the outage numbered `outage`
// starts. The other times are on the other handheld's clock: a listen joins this send if it starts
// in `open_from..open_until` and lasts to the end of that, and it's done in the cycle `done_at`.
//
// One that was carried over had had `early_pulses` by then, and had shifted in the high bits of
// `early_bits`. It keeps those even if its listener has gone.
pub data Send {
  byte: u8,
  first: Cycle,
  last: Cycle,
  cut: Cycle,
  outage: Size,
  open_from: Cycle,
  open_until: Cycle,
  done_at: Cycle,
  early_bits: u8 = 0,
  early_pulses: PulseCount = 0,
} where early_pulses < 8

// It lasts until the handheld's next command.
pub data Listen { byte: u8, from: Cycle, until: Cycle = never_cycle }

// What the port is doing about its latest command: the last of `sends` or of `listens`, or nothing.
pub type Task = sending | listening | settled(Port)

// `outage` is the first that wasn't over at the latest command. No command will come before
// `position`. While the other handheld runs, that's the cycle of this one's next instruction, and
// `is_waiting` says whether that's a `wait`.
pub type Line {
  pub readonly timing: Timing,
  pub readonly outage: Size = 0,
  pub readonly sends: List<Send> = [],
  pub readonly listens: List<Listen> = [],
  pub readonly task: Task = :settled(Port {}),
  pub readonly sending_until: Cycle = 0,
  pub readonly position: Cycle = 0,
  pub readonly is_waiting: Bool = false,
  pub readonly last_open_until: Cycle = 0,
}
  claim @outage < @timing.outages.size and @timing.plugged_in(@outage).here <= @position
  claim @last_open_until <= @timing.converter.after(@sending_until)
  claim every listen in @listens { listen.until < never_cycle or @sending_until <= listen.from }
  claim @sending_until <= @timing.outages[@outage].from.here
  claim @last_open_until <= @timing.outages[@outage].from.there
  claim every send in @sends {
    send.is_timed_by(@timing) and send.open_until <= @last_open_until
  }
  claim every listen in @listens {
    listen.from <= listen.until
      and listen.from <= @position
      and listen.from < @timing.end()
      and (listen.until == never_cycle
        or (listen.until <= @position and listen.until < @timing.end()))
  }

  // A listen can't join two sends, or a send be joined by two listens.
  claim every later in 0..@sends.size {
    every at in 0..later { @sends[at].open_until <= @sends[later].open_from }
  }
  claim every later in 0..@listens.size {
    every at in 0..later { @listens[at].until <= @listens[later].from }
  }

  claim match @task {
    :sending => @sends.size > 0
      and @sends[@sends.size - 1].outage == @outage
      and every listen in @listens {
        listen.until <= @sends[@sends.size - 1].first - @timing.cycles_per_pulse
      }
    :listening => @listens.size > 0
      and @listens[@listens.size - 1].until == never_cycle
      and @timing.plugged_in(@outage).here <= @listens[@listens.size - 1].from
      and @listens[@listens.size - 1].from < @timing.outages[@outage].from.here
    :settled(final) => not final.is_busy()
  }

// It was given while the cable was in. It's open to listens until its first pulse, but not across
// a pull.
pub spec fn Send.is_timed_by(self, timing: Timing) -> Bool {
  @outage < timing.outages.size
    and @cut == timing.outages[@outage].from.here
    and timing.plugged_in(@outage).here
      <= @first - timing.cycles_per_pulse
      < min(@cut, timing.end())
    and @last == @first + 7 * timing.cycles_per_pulse
    and timing.plugged_in(@outage).there <= @open_from <= @open_until
    and @open_until == min(timing.converter.after(@first), timing.outages[@outage].from.there)
    and @done_at == timing.converter.after(@last)
}

pub fn Send.is_open_at(self, cycle: Int) -> Bool { @open_from <= cycle < @open_until }

pub fn Listen.joins(self, send: Send) -> Bool {
  send.is_open_at(@from) and send.open_until <= @until
}

// Whether they swap all eight bits: neither the listener nor the cable leaves before the last.
pub spec fn Listen.completes(self, send: Send) -> Bool {
  @joins(send) and send.done_at <= @until and send.last < send.cut
}

pub fn Line.new(take timing: Timing) -> Line { Line { timing } }

// The line to go on with, once a stretch has left this one's port as `now`. A record's times depend
// on the pulls and on when the stretch ends, so a command that still matters is given again under
// the new timing.
pub inline fn Line.carried_over(self, take timing: Timing, now: Port) -> Line {
  proved require timing.end() >= @timing.end(), timing.cycles_per_pulse == @timing.cycles_per_pulse
  proved require not now.is_busy() or now.pulses < 8

  claim terminates
  claim result.timing == timing and result.position <= @timing.end()

  // A port that isn't busy stays as it was, so a byte that was cut off can't be done later.
  claim if not now.is_busy() { result.task == :settled(now) and result.record_count() == 0 }

  // Unless the cable was out, a transfer goes on with the same bytes, at the same cycles.
  spec was_in = (old timing).outages[0].from.here >= @timing.end()
  claim if was_in and now.is_busy() and @task is :sending {
    result.task is :sending
      and (result.last_send().byte, result.last_send().first)
        == (@last_send().byte, @last_send().first)
  }

  claim if was_in and now.is_busy() and @task is :listening {
    result.task is :listening and result.last_listen() == @last_listen()
  }

  // A sender keeps the bits that it has shifted in, so a listener that has left still gave those.
  claim if was_in and now.is_busy() and @task is :sending {
    result.last_send().early_pulses == now.pulses
      and u32(result.last_send().early_bits) >> (8 - now.pulses)
        == u32(now.register) % (1 << now.pulses)
  }

  var next = Line.new(timing)
  if not now.is_busy() {
    next.settle(now)
  } else if @task is :sending {
    next.obey(@last_send().first - @timing.cycles_per_pulse, :send(@last_send().byte))
    if edit next.sends.last() is some(send) {
      send.early_bits = u8.wrap(u32(now.register) << (8 - now.pulses))
      send.early_pulses = now.pulses
    }
  } else if @task is :listening {
    next.obey(@last_listen().from, :listen(@last_listen().byte))
  }

  next
}

pub fn Line.record_count(self) -> Int { @sends.size + @listens.size }

// When the cable comes out, or came out, for the latest command.
pub fn Line.cut(self) -> Cycle { @timing.outages[@outage].from.here }

// If the cable was out for the command that it has just obeyed, this is the cycle in which the
// cable goes back in, or else the end.
pub inline fn Line.cable_out_until(self) -> Int? {
  if @position < @cut() { return none }
  min(@timing.outages[@outage].until.here, @timing.end())
}

// The first of this line's cycles that isn't behind both handhelds.
pub fn Line.horizon(self, far: Line) -> Cycle {
  min(min(@position, @timing.end()), far.timing.cycle_there(far.position))
}

// Whether both handhelds have got past the send's last pulse, or the pull that cut it off.
pub spec fn Line.is_past(self, far: Line, send: Send) -> Bool {
  send.last < min(send.cut, @horizon(far))
    or (send.outage < @timing.outages.size
      and send.cut <= @horizon(far)
      and @timing.outages[send.outage].from.there <= far.horizon(self))
}

// Whether the latest command is part of a send that both have got past.
pub spec fn Line.is_task_past(self, far: Line) -> Bool {
  match @task {
    :sending => @is_past(far, @last_send())
    :listening => far.sends.any(send => @last_listen().joins(send) and far.is_past(self, send))
    :settled(_) => false
  }
}

pub inline fn Line.last_send(self) -> Send {
  proved require @task is :sending

  @sends[@sends.size - 1]
}

pub inline fn Line.last_listen(self) -> Listen {
  proved require @task is :listening

  @listens[@listens.size - 1]
}

// Whether this is `before` with one more command, given at `position`.
pub spec fn Line.follows(self, before: Line) -> Bool {
  (sends, listens) = (before.sends, before.listens)
  @timing == before.timing
    and not @is_waiting
    and @position >= before.position
    and @sending_until >= before.sending_until
    and if @position < before.sending_until {
      @sends == sends and @listens == listens
    } else {
      (@sends == sends
          or (@sends.size == sends.size + 1
            and @sends[..sends.size] == sends
            and @sends[sends.size].first == @position + @timing.cycles_per_pulse))
        and (@listens.size == listens.size
          or (@listens.size == listens.size + 1 and @listens[listens.size].from == @position))
        and every at, listen in listens { @listens[at] == listen.ended_by(@position) }
    }
}

pub spec fn Listen.ended_by(self, cycle: Cycle) -> Listen {
  Listen { ..self, until: min(@until, cycle) }
}

pub inline fn Line.move_to(edit self, position: Cycle, is_waiting: Bool) {
  proved require position >= @position

  (@position, @is_waiting) = (position, is_waiting)
}

pub inline fn Line.obey(edit self, cycle: Cycle, command: Command) {
  proved require @position <= cycle < @timing.end()

  claim terminates
  claim @position == cycle and @follows(old self)
  claim cycle < @timing.outages[@outage].until.here

  // With the cable in, a port that isn't sending starts just what it's told to.
  claim if old @sending_until <= cycle < (old self).cut() {
    @outage == old @outage and match command {
      :send(byte) => @task is :sending
        and (@last_send().byte, @last_send().first) == (byte, cycle + @timing.cycles_per_pulse)
      :listen(byte) => @task is :listening and @last_listen() == Listen { byte, from: cycle }
      :stop => @task == :settled(Port {})
    }
  }

  // No command can leave a port saying that it's done.
  claim if cycle >= old @sending_until and @task is :settled(final) { final.mode != :done }

  @move_to(cycle, false)
  if cycle < @sending_until { return }

  @stop_at(cycle)
  match command {
    :stop => {}
    :send(byte) | :listen(byte) if cycle >= @cut() =>
      @task = :settled(Port { mode: :pulled, offered: byte, register: byte })
    :listen(byte) => {
      @listens.push(Listen { byte, from: cycle })
      @task = :listening
    }
    :send(byte) => @start_send(byte)
  }
}

// Drops what the port was doing, and moves on past the outages that are over.
inline fn Line.stop_at(edit self, cycle: Cycle) {
  proved require @position == cycle < @timing.end()

  claim @task == :settled(Port {}) and cycle < @timing.outages[@outage].until.here
  claim @outage >= old @outage and (cycle >= (old self).cut() or @outage == old @outage)
  claim @listens.size == old @listens.size
  claim every at, listen in old @listens { @listens[at] == listen.ended_by(cycle) }

  @task = :settled(Port {})
  if edit @listens.last() is some(latest) { latest.until = min(latest.until, cycle) }
  while @timing.outages[@outage].until.here <= cycle {
    decreases @timing.outages.size - @outage

    @outage += 1
  }
}

inline fn Line.start_send(edit self, byte: u8) {
  proved require @sending_until <= @position < min(@timing.end(), @cut())
  proved require every listen in @listens { listen.until < never_cycle }

  (first, last) =
    (@position + @timing.cycles_per_pulse, @position + 8 * Int(@timing.cycles_per_pulse))
  cut = @timing.outages[@outage].from
  open_from = max(@last_open_until, @timing.plugged_in(@outage).there)
  open_until = min(@timing.cycle_there(first), cut.there)
  done_at = @timing.cycle_there(last)
  @sends.push(Send {
    byte,
    first,
    last,
    cut: cut.here,
    outage: @outage,
    open_from,
    open_until,
    done_at,
  })

  (@task, @sending_until, @last_open_until) = (:sending, min(last, cut.here), open_until)
}

// Keeps the result of the latest command, so that its records can be dropped.
pub fn Line.settle(edit self, final: Port) {
  proved require not final.is_busy()

  @task = :settled(final)
}

pub fn Line.drop_sends(edit self, count: Size) {
  proved require count + Int(@task is :sending) <= @sends.size

  claim @sends == (old @sends)[count..]

  @sends.remove_range(0, count)
}

// Drops the listens that ended before `cycle`, except for one that joins `send`.
pub fn Line.drop_listens(edit self, cycle: Cycle, send: Send?) {
  claim if @task is :listening { @last_listen() == (old self).last_listen() }
  claim every listen in @listens { (old @listens).has(listen) }
  claim every listen in old @listens {
    if listen.until >= cycle or (send is some(next) and listen.joins(next)) { @listens.has(listen) }
  }

  @listens.retain(listen => listen.until >= cycle or (send is some(next) and listen.joins(next)))
}

// How many of a send's pulses come before `cycle`. None comes once the cable is out.
pub fn Line.pulses_before(self, send: Send, cycle: Int) -> PulseCount {
  proved require send.last == send.first + 7 * @timing.cycles_per_pulse

  spec until = min(cycle, min(send.cut, @timing.end()))
  claim (result == 8) == (send.last < until)
  claim result == 0 or send.first + (result - 1) * @timing.cycles_per_pulse < until
  claim result == 8 or send.first + result * @timing.cycles_per_pulse >= until

  limit = min(cycle, min(send.cut, @timing.end()))
  if limit > send.last {
    8
  } else if limit <= send.first {
    0
  } else {
    (limit - send.first).ceil_div(@timing.cycles_per_pulse)
  }
}

// The send that a listen of the other's joins if it starts in `cycle`, of those given so far.
pub inline fn Line.send_open_at(self, cycle: Cycle, edit hint: Size) -> Send? {
  claim result == @send_at(cycle)
  claim if result is some(send) { @sends.has(send) and send.is_open_at(cycle) }
  claim every send in @sends {
    if send.is_open_at(cycle) { result == send }
  }

  seek(@sends, edit hint, send => send.open_until <= cycle)
  send = try @sends.get(hint)
  if send.open_from <= cycle { send } else { none }
}

// The listen that joins a send of the other's, of those given so far.
pub inline fn Line.listen_for(self, send: Send, edit hint: Size) -> Listen? {
  claim result == @partner_of(send)
  claim if result is some(listen) { @listens.has(listen) and listen.joins(send) }
  claim every listen in @listens {
    if listen.joins(send) { result == listen }
  }

  seek(@listens, edit hint, listen => listen.until < send.open_until)
  listen = try @listens.get(hint)
  if listen.joins(send) { listen } else { none }
}

pub spec fn Line.send_at(self, cycle: Cycle) -> Send? {
  opaque

  claim if result is some(send) { @sends.has(send) and send.is_open_at(cycle) }
  claim every send in @sends {
    if send.is_open_at(cycle) { result == send }
  }

  @sends.first_where(send => send.is_open_at(cycle))
}

pub spec fn Line.partner_of(self, send: Send) -> Listen? {
  opaque

  claim if result is some(listen) { @listens.has(listen) and listen.joins(send) }
  claim every listen in @listens {
    if listen.joins(send) { result == listen }
  }

  @listens.first_where(listen => listen.joins(send))
}

// Moves `at` to the first item that isn't early. It can start anywhere, but it's quick from where
// the last search ended.
inline fn seek<T>(items: [T], edit at: Size, is_early: pure fn(T) -> Bool) {
  at = min(at, items.size)
  while at > 0 and not is_early(items[at - 1]) { at -= 1 }
  while at < items.size and is_early(items[at]) { at += 1 }
}

// What one of this line's sends comes to, if the other handheld gives no more commands.
pub inline fn Line.transfer(self, far: Line, send: Send, partner: Listen?) -> Transfer {
  proved require @timing.faces(far.timing), send.is_timed_by(@timing)
  proved require if partner is some(listen) { far.listens.has(listen) }

  claim result.sent == send.byte
  claim match partner {
    some(listen) =>
      result.answer == listen.byte and (result.answered == 8) == (send.done_at <= listen.until)
    none => (result.answer, result.answered) == (send.early_bits, send.early_pulses)
  }

  listen = partner
    else return Transfer { sent: send.byte, answer: send.early_bits, answered: send.early_pulses }

  answered = if listen.until >= send.done_at {
    8
  } else {
    @pulses_before(send, far.timing.cycle_there(listen.until))
  }

  Transfer { sent: send.byte, answer: listen.byte, answered }
}
