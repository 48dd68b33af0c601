// Decides which handheld runs, and for how long.
//
// Only its port can tell a handheld that the other exists, so it runs alone between its commands,
// which are left on its line. It stops only at a read that the lookahead says is in doubt.
//
// Time is run a stretch at a time. `cablelink.run` has one stretch, and a link has one for each
// advance. The timings, the lines and the log's changes are those of the latest stretch, and all
// else lasts from one to the next.

must not panic

import parallel
import ./line { Line }
import ./log { WireLog }
import ./lookahead { Hints, frontier, port_at, register_at, settle, view_of }
import ./processor { Processor }
import ./timing { Cycle, Timing, never_cycle, timings }
import ../hardware/cpu { Cpu, Pause, View }
import ../hardware/ports { Command, Port, Side }
import ../hardware/timeline { Timeline }
import ../hardware/wire { Event, PulseCycles }

// A handheld stops when it has started `backlog` transfers ahead of the other. Each leaves a
// record, so one that never read its port would otherwise use memory for as long as it ran. The log
// is written when a line has `unlogged` new records.
//
// Using a second core costs some microseconds. So it's done when a handheld has gone `quiet` cycles
// without a command and both did `least_work` the last time, or else after `long_quiet` more
// cycles.
pub data Limits {
  backlog: Size = 1 << 16,
  unlogged: Size = 256,
  quiet: Size = 4000,
  least_work: Size = 16_000,
  long_quiet: Size = 1 << 21,
} where backlog > 0

// `port` is the port as it is between two stretches: a reset edits it, and the next stretch starts
// from it. During a stretch it's out of date, and the port is worked out from the lines.
//
// `early_command` is one that the processor reached before its batch, and that the line hasn't had
// yet. `has_run_early` lets a test see that it got as far as using a second core.
pub data Machine {
  processor: Processor,
  line: Line,
  port: Port = Port {},
  hints: Hints = Hints {},
  early_command: Command? = none,
  has_run_early: Bool = false,
  write_log_at: Int = 0,
}

// The first cycle in which it could give a command that its line hasn't had.
spec fn Machine.next_cycle(self) -> Int { @processor.cpu.cycle - Int(@early_command is not none) }

pub spec fn Machine.has_finished(self) -> Bool {
  @early_command is none and not @processor.cpu.can_run(@line.timing.end())
}

// The eighth pulse ends a transfer.
spec fn Machine.has_possible_port(self) -> Bool { not @port.is_busy() or @port.pulses < 8 }

// Its line may lag behind its processor, but is never ahead.
spec fn Machine.is_sound(self) -> Bool {
  (@line.position <= @next_cycle() or (@line.position == never_cycle and @has_finished()))
    and (@early_command is none or @processor.cpu.cycle <= @line.timing.end())
}

// What holds between any two commands.
spec fn are_linked(near: Machine, far: Machine, log: WireLog) -> Bool {
  near.is_sound()
    and far.is_sound()
    and near.line.timing.faces(far.line.timing)
    and far.line.timing.faces(near.line.timing)
    and log.is_for(near.line.timing)
    and log.written(near.line) == 0
    and log.written(far.line) == 0
}

// How many of its cycles are behind it.
spec fn Machine.progress(self) -> Int { min(@line.position, @line.timing.end()) }

// Whether it has a cycle left that comes before the other's next.
spec fn Machine.is_behind(self, other: Machine) -> Bool {
  @line.position < frontier(@line, other.line)
}

// Each switch leads to a batch of at least one cycle, which is why the count can't overflow.
spec fn is_possible_count(switches: Int, cycles: Int) -> Bool { 0 <= switches < max(cycles, 1) }

pub spec fn Scheduler.is_ready(self) -> Bool {
  are_linked(@left, @right, @log)
    and is_possible_count(@switches, @left.progress() + @right.progress())
    and @left.line.timing.cycles_per_pulse == @right.line.timing.cycles_per_pulse
    and @right.line.timing.converter.after(0) > 0
    and @left.early_command is none
    and @right.early_command is none
}

pub spec fn Scheduler.has_finished(self) -> Bool {
  @left.has_finished()
    and @right.has_finished()
    and @left.has_possible_port()
    and @right.has_possible_port()
    and @left.line.timing.faces(@right.line.timing)
    and @right.line.timing.faces(@left.line.timing)
    and @left.line.timing.cycles_per_pulse == @right.line.timing.cycles_per_pulse
    and is_possible_count(@switches, @left.line.timing.end() + @right.line.timing.end())
}

pub data Scheduler {
  left: Machine,
  right: Machine,
  log: WireLog,
  limits: Limits,
  switches: Int = 0,
}

pub fn Scheduler.new(
  timeline: Timeline,
  cycles_per_pulse: PulseCycles,
  take left: Cpu,
  take right: Cpu,
  limits: Limits = Limits {},
) -> Scheduler {
  claim result.is_ready() and result.left.line.timing.side == :left
  claim (result.switches, result.left.line.position, result.right.line.position) == (0, 0, 0)
  claim result.left.line.timing.keeps_to(timeline, cycles_per_pulse)
    and result.right.line.timing.keeps_to(timeline, cycles_per_pulse)

  (left_timing, right_timing) = timings(timeline, cycles_per_pulse)
  Scheduler {
    left: Machine { processor: Processor { cpu: left }, line: Line.new(left_timing) },
    right: Machine { processor: Processor { cpu: right }, line: Line.new(right_timing) },
    log: WireLog { changes: timeline.changes },
    limits,
  }
}

// Runs the stretch after one that finished at the time `from`, and returns its entries. `timeline`
// needn't have the pulls that were over before then.
pub fn Scheduler.advance(edit self, timeline: Timeline, from: Duration) -> List<Event> {
  proved require @has_finished()
  proved require timeline.converter(:left).end >= @left.line.timing.end()
  proved require timeline.converter(:right).end >= @right.line.timing.end()

  claim terminates
  claim @has_finished()
  claim @left.line.timing.converter == timeline.converter(:left)
  claim @right.line.timing.converter == timeline.converter(:right)

  @resume(timeline, from)
  entries = @run()

  // A single pull takes less room than is worth the time to free.
  if timeline.changes.size > 2 { @drop_pulls() }
  entries
}

// Frees a finished stretch's pulls, which would otherwise be held until the next, and by each copy.
// A port that's still busy has met none of them, so its transfer stays as it is.
fn Scheduler.drop_pulls(edit self) {
  proved require @has_finished()

  claim @has_finished()

  @left.resume(@left.line.timing.without_outages())
  @right.resume(@right.line.timing.without_outages())
  @log.changes = []
}

fn Scheduler.resume(edit self, timeline: Timeline, from: Duration) {
  proved require @has_finished()
  proved require timeline.converter(:left).end >= @left.line.timing.end()
  proved require timeline.converter(:right).end >= @right.line.timing.end()

  spec cycles_per_pulse = old @left.line.timing.cycles_per_pulse
  claim terminates
  claim @is_ready()
  claim @left.line.timing.keeps_to(timeline, cycles_per_pulse)
    and @right.line.timing.keeps_to(timeline, cycles_per_pulse)

  (left_timing, right_timing) = timings(timeline, @left.line.timing.cycles_per_pulse)
  @left.resume(left_timing)
  @right.resume(right_timing)
  @log.resume(timeline.changes, from)
}

inline fn Machine.resume(edit self, take timing: Timing) {
  proved require @has_finished(), timing.end() >= @line.timing.end()
  proved require timing.cycles_per_pulse == @line.timing.cycles_per_pulse, @has_possible_port()

  claim terminates
  claim @is_sound() and @line.timing == timing and @progress() >= old @line.timing.end()

  @line = @line.carried_over(timing, @port)
  @line.move_to(@position(), @processor.cpu.is_waiting())
}

// Resets a handheld between two stretches. Its line needn't be told, since `resume` carries
// nothing over for a port that isn't busy.
pub fn Scheduler.reset(edit self, side: Side) {
  proved require @has_finished()

  claim @has_finished()

  if side == :left {
    @left.reset(edit @right, edit @log)
  } else {
    @right.reset(edit @left, edit @log)
  }
}

fn Machine.reset(edit self, edit other: Machine, edit log: WireLog) {
  if @port.mode == :sending { log.abandon_send(@line.timing.side) }

  // The rest of its byte will never come, and the next send mustn't make up for it.
  if other.port.mode == :receiving { other.port.mode = :pulled }

  @port = Port {}
  @processor.cpu.reset(@line.timing.end())
}

// Left runs the first batch of all, and every change of sides after that is counted as a switch. So
// the count says whose turn it is, even from one stretch to the next.
fn Scheduler.turn(self) -> Side {
  if @switches % 2 == 0 { :left } else { :right }
}

// Runs the stretch to its end. It starts with the handheld that ran last, which isn't a switch.
// It returns the stretch's entries in the log, and doesn't keep them.
pub fn Scheduler.run(edit self) -> List<Event> {
  proved require @is_ready()

  claim terminates
  claim @has_finished() and @switches >= old @switches
  claim @left.line.timing == old @left.line.timing and @right.line.timing == old @right.line.timing

  if @turn() == :left {
    take_turns(edit @left, edit @right, edit @log, @limits, edit @switches)
  } else {
    take_turns(edit @right, edit @left, edit @log, @limits, edit @switches)
  }

  @left.port = port_at(@left.line, @right.line, @left.line.timing.end(), edit @left.hints).0
  @right.port = port_at(@right.line, @left.line, @right.line.timing.end(), edit @right.hints).0
  @log.catch_up(@left.line, @right.line)
  @log.events.take()
}

// The handheld that's behind can always go on, so every batch after the first makes progress.
fn take_turns(
  edit first: Machine,
  edit second: Machine,
  edit log: WireLog,
  limits: Limits,
  edit switches: Int,
) {
  proved require are_linked(first, second, log), second.early_command is none
  proved require is_possible_count(switches, first.progress() + second.progress())
  proved require switches > 0 or second.line.timing.converter.after(0) > 0

  claim terminates
  claim are_linked(first, second, log) and first.has_finished() and second.has_finished()
  claim first.line.timing == old first.line.timing and second.line.timing == old second.line.timing
  claim is_possible_count(switches, first.line.timing.end() + second.line.timing.end())
  claim switches >= old switches

  second.park()
  loop {
    invariant are_linked(first, second, log)
    invariant first.line.timing == old first.line.timing
      and second.line.timing == old second.line.timing
    invariant second.line.position == never_cycle or second.line.position < second.line.timing.end()
    invariant is_possible_count(
      switches,
      first.progress() + second.progress() + Int(first.is_behind(second)),
    )
    invariant switches >= old switches
    decreases never_cycle - second.line.position

    first.run_batch(edit second, edit log, limits)
    prove first.line.position == never_cycle or second.is_behind(first)
    if second.line.position == never_cycle { break }

    // A batch takes at least one cycle, so the count only just fits. Without this step and the
    // next, a user's shorter search doesn't find that.
    prove switches < Int.max_value()
    switches += 1

    second.run_batch(edit first, edit log, limits)
    prove second.line.position == never_cycle or first.is_behind(second)
    if first.line.position == never_cycle { break }

    prove switches < Int.max_value()
    switches += 1
  }
}

// Runs one handheld until it has finished, or has to let the other catch up.
fn Machine.run_batch(edit self, edit other: Machine, edit log: WireLog, limits: Limits) {
  proved require are_linked(self, other, log)

  claim terminates
  claim are_linked(self, other, log)
  claim @line.timing == old @line.timing and other.line.timing == old other.line.timing
  claim other.line.position == old other.line.position and @line.position >= old @line.position

  // It doesn't stop until it has finished or is ahead of the other.
  claim @line.position == never_cycle
    or other.line.timing.converter.after(other.line.position) <= @line.position < @line.timing.end()

  ahead_from = other.line.timing.cycle_there(other.line.position)
  var backlog = 0
  while backlog < limits.backlog {
    invariant are_linked(self, other, log)
    invariant other.line.position == old other.line.position
      and @line.position >= old @line.position
    invariant 0 <= backlog <= limits.backlog
    invariant backlog == 0 or (@early_command is none and @next_cycle() >= ahead_from)
    decreases @line.timing.end() - @next_cycle()

    command = @next_command(edit other, limits) else break
    cycle = @processor.cpu.cycle - 1
    records = @line.record_count()
    @line.obey(cycle, command)
    if cycle >= ahead_from and @line.record_count() > records { backlog += 1 }
    @processor.cpu.finish_command(@line.cable_out_until())
    if @line.record_count() > @write_log_at { @write_log(edit other, edit log, limits) }
  }

  @park()
}

// Runs the processor up to its next command, unless it finishes or comes to a doubt first.
inline fn Machine.next_command(edit self, edit other: Machine, limits: Limits) -> Command? {
  proved require @is_sound(), other.is_sound()
  proved require @line.timing.faces(other.line.timing), other.line.timing.faces(@line.timing)

  claim terminates
  claim @is_sound() and other.is_sound() and @early_command is none
  claim @line.timing == old @line.timing and other.line == old other.line
  claim @line.position >= old @line.position
  claim if result is not none {
    max(@line.position, (old self).next_cycle()) < @processor.cpu.cycle <= @line.timing.end()
  } else {
    @has_finished() or @processor.cpu.cycle >= frontier(@line, other.line)
  }

  if @early_command.take() is some(command) { return command }

  var view = view_of(@line, other.line, edit @hints)
  sure_until = view.register.until
  var until = min(@processor.wakes_at(view) + limits.quiet, @line.timing.end())
  loop {
    invariant @line.position >= old @line.position
      and @processor.cpu.cycle >= old @processor.cpu.cycle
    decreases (
      @line.timing.end() - @processor.cpu.cycle,
      Int(not (view.register.from <= @processor.cpu.cycle < view.register.until)),
    )

    var pause = @processor.run(view, until, @line.timing.end())
    if pause == :finished and until < @line.timing.end() and @processor.cpu.activity == :running {
      until = @line.timing.end()
      pause = @run_beside(edit other, view, limits)
    }

    match pause {
      :gave(command) => return command
      :needs(:register) if @processor.cpu.cycle < sure_until => view.register =
        register_at(@line, other.line, @processor.cpu.cycle, sure_until, edit @hints)
      else => return none
    }
  }
}

// Goes on with a handheld that has been quiet for a while, as the other runs on another core if
// that's likely to pay. The other stops before its next command takes effect, and its line isn't
// told that it has moved, so every batch ends just where it would have.
fn Machine.run_beside(edit self, edit other: Machine, view: View, limits: Limits) -> Pause {
  proved require @is_sound(), other.is_sound(), @early_command is none
  proved require other.line.timing.faces(@line.timing)

  claim terminates
  claim @is_sound() and other.is_sound()
  claim @line.timing == old @line.timing and @line.position >= old @line.position
  claim @processor.cpu.cycle >= old @processor.cpu.cycle and result is not :hot_loop(_)
  claim @processor.cpu.explains(
    result,
    max(old @processor.cpu.cycle, @line.position),
    @line.timing.end(),
    view,
  )

  (end, other_end) = (@line.timing.end(), other.line.timing.end())
  if min(@processor.last_work, other.processor.last_work) < limits.least_work {
    until = min(@processor.cpu.cycle + limits.long_quiet, end)
    pause = @processor.timed_run(view, until, end)
    if pause != :finished or until == end or @processor.cpu.activity != :running { return pause }
  }

  is_other_behind = other.processor.cpu.cycle < @line.timing.cycle_there(@processor.cpu.cycle)
  if not is_other_behind or other.early_command is not none {
    return @processor.timed_run(view, end, end)
  }

  @park()
  other_view = view_of(other.line, @line, edit other.hints)
  edit near = @processor
  edit far = other.processor
  (pause, other_pause) = parallel.both_complete(
    () => near.timed_run(view, end, end),
    () => far.timed_run(other_view, other_end, other_end),
  )
  other.has_run_early = true
  if other_pause is :gave(command) { other.early_command = command }
  pause
}

// Tells the line where the processor has got to.
inline fn Machine.park(edit self) {
  proved require @is_sound(), @early_command is none

  @line.move_to(@position(), @processor.cpu.is_waiting())
}

// The cycle of its next instruction, if it has one before the end.
inline fn Machine.position(self) -> Cycle {
  if @processor.cpu.can_run(@line.timing.end()) { @processor.cpu.cycle } else { never_cycle }
}

fn Machine.write_log(edit self, edit other: Machine, edit log: WireLog, limits: Limits) {
  proved require are_linked(self, other, log), @early_command is none

  claim terminates
  claim are_linked(self, other, log)
  claim @line.timing == old @line.timing and other.line.timing == old other.line.timing
  claim other.line.position == old other.line.position and @line.position >= old @line.position

  @park()
  settle(edit @line, other.line, edit @hints)
  settle(edit other.line, @line, edit other.hints)
  if @line.timing.side == :left {
    log.catch_up(@line, other.line)
  } else {
    log.catch_up(other.line, @line)
  }

  log.drop_written(edit @line, edit other.line)
  log.drop_written(edit other.line, edit @line)

  // What's left is a backlog, and waiting for it to double keeps the cost of each command constant.
  kept = max(@line.record_count(), other.line.record_count())
  @write_log_at = 2 * kept + limits.unlogged
  other.write_log_at = @write_log_at
}
