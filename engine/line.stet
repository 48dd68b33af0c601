// One handheld's end of the cable: the sends and listens that it has started, on its own clock.
//
// Whether a port is sending never depends on the other handheld, so a command never has to wait.
// What came of it is worked out from the two lines, a whole byte at a time.

import ../hardware/serial { Command, Port, PulseCount, Side }
import ../hardware/timeline { Converter, Timeline }
import ../hardware/transfer { Transfer }
import ../hardware/wire { PulseCycles }

// This is after every cycle of any run, and leaves room to add a byte's time.
pub const never_cycle = 3 << 61

// The cable is out from the cycle `from` until just before `until`.
pub data Outage { from: Int = never_cycle, until: Int = never_cycle }

// `first` and `last` are when its pulses are due, and `cut` is when the outage numbered `outage`
// starts. The other times are on the other handheld's clock: a listen joins this send if it starts
// in `open_from..open_until` and lasts to the end of that, and it's done in the cycle `done_at`.
pub data Send {
  byte: u8,
  first: Int,
  last: Int,
  cut: Int,
  outage: Size,
  open_from: Int,
  open_until: Int,
  done_at: Int,
}

// It lasts until the handheld's next command.
pub data Listen { byte: u8, from: Int, until: Int = never_cycle }

// What the port is doing about its latest command: the last of `sends` or of `listens`, or nothing.
pub type Task = sending | listening | settled(Port)

// `outages` ends with one that never comes, and `outage` is the first that wasn't over at the
// latest command. While the other handheld runs, `position` is the cycle of this one's next
// instruction, and `is_waiting` says whether that's a `wait`. `next_send` and `next_listen` are
// where to resume the searches of those lists.
pub data Line {
  side: Side,
  gap: PulseCycles,
  end: Int,
  converter: Converter,
  outages: List<Outage>,
  outage: Size = 0,
  plugged_in_at: Int = 0,
  sends: List<Send> = [],
  listens: List<Listen> = [],
  task: Task = :settled(Port {}),
  sending_until: Int = 0,
  last_open_until: Int = 0,
  position: Int = 0,
  is_waiting: Bool = false,
  next_send: Size = 0,
  next_listen: Size = 0,
}

pub fn Line.new(timeline: Timeline, side: Side, gap: PulseCycles) -> Line {
  var outages = List<Outage>()
  for changes in timeline.changes.chunks(2) {
    until = changes.get(1).map(change => timeline.cycle_from(side, change.instant)) else never_cycle
    outages.push(Outage { from: timeline.cycle_from(side, changes[0].instant), until })
  }

  outages.push(Outage {})
  end = timeline.cycle_from(side, timeline.end)
  Line { side, gap, end, converter: timeline.converter(side), outages }
}

// The other handheld's first cycle after this one's `cycle`.
pub inline fn Line.cycle_there(self, cycle: Int) -> Int { @converter.cycle_after(cycle) }

// When the cable comes out, or came out, for the latest command.
pub fn Line.cut(self) -> Int { @outages[@outage].from }

pub inline fn Line.obey(edit self, far: Line, cycle: Int, command: Command) {
  if cycle < @sending_until { return }
  if edit @listens.last() is some(latest) { latest.until = min(latest.until, cycle) }
  while @outages[@outage].until <= cycle {
    @plugged_in_at = far.outages[@outage].until
    @outage += 1
  }

  match command {
    :stop => @task = :settled(Port {})
    :send(byte) | :listen(byte) if cycle >= @cut() =>
      @task = :settled(Port { mode: :pulled, offered: byte, register: byte })
    :listen(byte) => {
      @listens.push(Listen { byte, from: cycle })
      @task = :listening
    }
    :send(byte) => {
      (first, last) = (cycle + @gap, cycle + 8 * Int(@gap))
      open_from = max(@last_open_until, @plugged_in_at)
      open_until = min(@cycle_there(first), far.outages[@outage].from)
      done_at = @cycle_there(last)
      @sends.push(Send {
        byte,
        first,
        last,
        cut: @cut(),
        outage: @outage,
        open_from,
        open_until,
        done_at,
      })

      (@task, @sending_until, @last_open_until) = (:sending, min(last, @cut()), open_until)
    }
  }
}

// How many of a send's pulses come before `cycle`.
pub fn Line.pulses_before(self, send: Send, cycle: Int) -> PulseCount {
  limit = min(cycle, min(send.cut, @end))
  if limit > send.last {
    8
  } else if limit <= send.first {
    0
  } else {
    (limit - send.first).ceil_div(@gap)
  }
}

// The send that a listen of the other's joins if it starts in `cycle`, of those given so far.
pub inline fn Line.send_open_at(edit self, cycle: Int) -> Send? {
  while @sends.get(@next_send) is some(send) {
    if cycle < send.open_until {
      return if send.open_from <= cycle { send } else { none }
    }

    @next_send += 1
  }

  none
}

pub fn Listen.joins(self, send: Send) -> Bool {
  send.open_from <= @from < send.open_until <= @until
}

// The listen that joins a send of the other's. The search starts at `next`, and moves it on.
pub inline fn listen_for(send: Send, listens: [Listen], edit next: Size) -> Listen? {
  while listens.get(next) is some(listen) {
    if listen.until >= send.open_until {
      return if listen.joins(send) { listen } else { none }
    }

    next += 1
  }

  none
}

// What one of this line's sends comes to, if the other handheld gives no more commands.
pub inline fn Line.transfer(self, far: Line, send: Send, partner: Listen?) -> Transfer {
  listen = partner else return Transfer { sent: send.byte }
  answered = if listen.until >= send.done_at {
    8
  } else {
    @pulses_before(send, far.cycle_there(listen.until))
  }

  Transfer { sent: send.byte, answer: listen.byte, answered }
}
