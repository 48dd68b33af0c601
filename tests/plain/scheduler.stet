// The plain scheduler, which steps the wire a pulse at a time. It says where the switches belong,
// and must never share the engine's code.
//
// Only its port can tell a handheld that the other exists, so it runs alone between the
// instructions that use the port. The shared wire is never advanced past the handheld that's
// behind. The one that's ahead leaves its commands in a backlog, reads from a forecast, and stops
// only where that's in doubt.

import ./forecast { Forecast }
import ./cpu { Cpu, Reading, View }
import /hardware/ports { Command, Side }
import /hardware/timeline { Instant, Timeline, never_instant }
import ./wire { Wire }
import /hardware/wire as events { Event }

// A handheld stops when it has started this many transfers ahead of the other.
pub const default_backlog_limit = 1 << 16

data Order { side: Side, cycle: Int, instant: Instant, command: Command }

pub type Scheduler {
  timeline: Timeline,
  backlog: Deque<Order> = Deque(),
  backlog_limit: Size,
  turn: Side = :left,
  pub readonly wire: Wire,
  pub readonly cpus: [Cpu; 2],
  pub log: List<Event> = [],
  pub readonly switches: Int = 0,
}

pub fn Scheduler.new(
  take timeline: Timeline,
  wire: Wire,
  take cpus: [Cpu; 2],
  backlog_limit: Size = default_backlog_limit,
) -> Scheduler {
  Scheduler { timeline, wire, cpus, backlog_limit }
}

// `timeline` has the same pulls as the last one, and a later end.
pub fn Scheduler.resume(edit self, take timeline: Timeline) {
  @wire.look_for_change(timeline)
  @timeline = timeline
}

// Resets a handheld at the end of a run.
pub fn Scheduler.reset(edit self, side: Side) {
  cycle = @timeline.cycle_from(side, @timeline.end)
  @cpus[Int(side)] = Cpu { memory: @cpus[Int(side)].memory, cycle }
  @wire.reset(side, event => @log.push(event))
}

// The handheld that's behind can always go on, so every batch after the first makes progress.
pub fn Scheduler.run(edit self) {
  loop {
    @run_batch(@turn)
    if @position(@turn.other()) == never_instant { break }
    @turn = @turn.other()
    @switches += 1
  }

  @catch_up(@timeline.end)
}

// The instant of a handheld's next instruction, if it has one in this run.
pub fn Scheduler.position(self, side: Side) -> Instant {
  instant = @timeline.instant_of(side, @cpus[Int(side)].cycle)
  if @cpus[Int(side)].activity == :running and instant <= @timeline.end {
    instant
  } else {
    never_instant
  }
}

// Runs one handheld until it has finished, or has to let the other catch up.
pub fn Scheduler.run_batch(edit self, side: Side) {
  end = @timeline.cycle_from(side, @timeline.end)
  other_position = @position(side.other())
  var view = View {}, ahead: Forecast? = none, started = 0
  loop {
    pause = @cpus[Int(side)].run(end, view)
    if pause == :finished { return }

    cycle = @cpus[Int(side)].cycle - Int(pause is :gave(_))
    now = @timeline.instant_of(side, cycle)
    if ahead is none {
      @catch_up(min(now, other_position))
      if now > other_position {
        ahead =
          Forecast(@timeline, @wire, side, other_position, @cpus[Int(side.other())].is_waiting())
      }
    }

    match pause {
      :finished => never
      :needs(wanted) => if edit ahead is some(future) {
        future.advance(@timeline, now)
        view = future.view(@timeline)
        if view.reading(wanted).until <= cycle { return }
      } else {
        view = @present_view(side, other_position)
      }
      :gave(command) => {
        view = View {}
        if edit ahead is some(future) {
          started += Int(future.obey(@timeline, cycle, command))
          @backlog.push_back(Order { side, cycle, instant: now, command })
          if started == @backlog_limit { return }
        } else {
          @wire.obey(@timeline, side, cycle, command)
        }
      }
    }
  }
}

// Advances the shared wire through `instant`, with the commands that were left for it.
fn Scheduler.catch_up(edit self, instant: Instant) {
  while @backlog.first() is some(order) and order.instant <= instant {
    @wire.advance(@timeline, order.instant, event => @log.push(event))
    @wire.obey(@timeline, order.side, order.cycle, order.command)
    @backlog.pop_front()
  }

  @wire.advance(@timeline, instant, event => @log.push(event))
}

// The port as it is on the shared wire, which holds until anything else happens there.
fn Scheduler.present_view(self, side: Side, other_position: Instant) -> View {
  next_order = @backlog.first()?.instant else other_position
  until = @timeline.cycle_from(side, min(@wire.next_event(), next_order))
  present = @wire.serial.port(side)
  View {
    status: Reading { value: present.mode.code, until },
    register: Reading { value: present.register, until },
  }
}
