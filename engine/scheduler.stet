// Decides which handheld runs, and for how long.
//
// Only its port can tell a handheld that the other exists, so it runs alone between its commands,
// which are left on its line. It stops only at a read that the lookahead says is in doubt.

import ./line { Line, never_cycle }
import ./log { WireLog }
import ./lookahead { port_at, register_at, view_of }
import ./retries { Retries }
import ../hardware/cpu { Cpu }
import ../hardware/serial { Command, Port }
import ../hardware/timeline { Timeline }
import ../hardware/wire { PulseCycles }
import ../loops/hot { HotLoops }

// A handheld stops when it's `backlog` commands ahead. Otherwise one that never read its port would
// use memory for as long as it ran. The log is written when a line has `unlogged` new commands.
pub data Limits { backlog: Size = 1 << 16, unlogged: Size = 256 }

pub data Machine {
  cpu: Cpu,
  line: Line,
  loops: HotLoops = HotLoops {},
  final_port: Port = Port {},
  write_log_at: Size = 0,
}

pub data Scheduler {
  left: Machine,
  right: Machine,
  log: WireLog,
  limits: Limits,
  switches: Int = 0,
}

pub fn Scheduler.new(
  timeline: Timeline,
  gap: PulseCycles,
  take left: Cpu,
  take right: Cpu,
  limits: Limits = Limits {},
) -> Scheduler {
  Scheduler {
    left: Machine { cpu: left, line: Line.new(timeline, :left, gap) },
    right: Machine { cpu: right, line: Line.new(timeline, :right, gap) },
    log: WireLog { changes: timeline.changes },
    limits,
  }
}

// The handheld that's behind can always go on, so every batch after the first makes progress.
pub fn Scheduler.run(edit self) {
  @right.park()
  loop {
    @left.run_batch(edit @right, edit @log, @limits)
    if @right.line.position == never_cycle { break }
    @switches += 1

    @right.run_batch(edit @left, edit @log, @limits)
    if @left.line.position == never_cycle { break }
    @switches += 1
  }

  @left.final_port = port_at(edit @left.line, edit @right.line, @left.line.end).0
  @right.final_port = port_at(edit @right.line, edit @left.line, @right.line.end).0
  @log.catch_up(edit @left.line, edit @right.line)
}

// Runs one handheld until it has finished, or has to let the other catch up.
fn Machine.run_batch(edit self, edit other: Machine, edit log: WireLog, limits: Limits) {
  ahead_from = other.line.cycle_there(other.line.position)
  var backlog = 0, retries = Retries {}
  while backlog < limits.backlog {
    command = @next_command(edit other.line) else break
    cycle = @cpu.cycle - 1
    @line.obey(other.line, cycle, command)
    is_ahead = cycle >= ahead_from
    backlog += Int(is_ahead)
    if cycle >= @line.cut() {
      // Commands that are ahead still count toward the backlog, even though they're skipped.
      until = min(
        @line.outages[@line.outage].until,
        if is_ahead { @line.end } else { min(ahead_from, @line.end) },
      )
      skipped = retries.skip(
        edit @cpu,
        @line.outage,
        until,
        if is_ahead { limits.backlog - backlog } else { never_cycle },
      )
      if is_ahead { backlog += skipped }
    }

    if @line.sends.size + @line.listens.size > @write_log_at {
      @write_log(edit other, edit log, limits)
    }
  }

  @park()
}

// Runs the processor up to its next command, unless it finishes or comes to a doubt first.
inline fn Machine.next_command(edit self, edit far: Line) -> Command? {
  var view = view_of(edit @line, edit far)
  sure_until = view.register.until
  loop {
    match @cpu.run(@line.end, view) {
      :gave(command) => return command
      :hot_loop(bottom) => @loops.run(edit @cpu, bottom, @line.end)
      :needs(:register) if @cpu.cycle < sure_until =>
        view.register = register_at(edit @line, edit far, @cpu.cycle, sure_until)
      :needs(_) | :finished => return none
    }
  }
}

// Tells the line where the processor has got to.
inline fn Machine.park(edit self) {
  has_finished = @cpu.activity != :running or @cpu.cycle >= @line.end
  @line.position = if has_finished { never_cycle } else { @cpu.cycle }
  @line.is_waiting = @cpu.is_waiting()
}

fn Machine.write_log(edit self, edit other: Machine, edit log: WireLog, limits: Limits) {
  @park()
  settle(edit @line, edit other.line)
  settle(edit other.line, edit @line)
  if @line.side == :left {
    log.catch_up(edit @line, edit other.line)
  } else {
    log.catch_up(edit other.line, edit @line)
  }

  // What's left is a backlog, and waiting for it to double keeps the cost of each command constant.
  kept = max(@line.sends.size + @line.listens.size, other.line.sends.size + other.line.listens.size)
  @write_log_at = 2 * kept + limits.unlogged
  other.write_log_at = @write_log_at
}

// Keeps the result of a task that's certainly over, since the log is about to drop its records.
fn settle(edit near: Line, edit far: Line) {
  view = view_of(edit near, edit far)
  cycle = min(near.position, near.end)
  (now, _) = port_at(edit near, edit far, cycle)
  if not now.is_busy() and min(view.status.until, view.register.until) >= near.end {
    near.task = :settled(now)
  }
}
