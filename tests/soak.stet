// Holds generated programs to the plain versions in an optimized build, which is the only way to
// use vectors and two real cores. Its arguments are the first seed and how many to try.

import random { Rng }
import ./any_loop { any_loop }
import ./any_wait { any_waiting_case }
import ./cases { Case, any_long_case }
import ./lockstep
import ./plain/cpu as plain_cpu
import ./play { play_both }
import ../cablelink
import ../engine/scheduler { Limits, Scheduler }
import ../hardware/cpu { Cpu }
import ../hardware/timeline { Timeline }
import ../loops/kernel { Kernel }

// How many of the long runs got to each thing that short ones don't.
data Reached { hot_loop: Int = 0, second_core: Int = 0, full_backlog: Int = 0, swap: Int = 0 }

fn is_same_as_lockstep(sample: Case) -> Bool {
  batched = cablelink.run(sample.setup, sample.duration)
  plain = lockstep.run(sample.setup, sample.duration)
  batched.left == plain.left and batched.right == plain.right and batched.log == plain.log
}

// An Outcome doesn't say how it was worked out, so this runs the engine itself.
fn Reached.count(edit self, sample: Case) {
  link = scheduled(sample, Limits {})
  @hot_loop += Int(link.left.processor.loops.saved > 0 or link.right.processor.loops.saved > 0)
  @second_core += Int(link.left.has_run_early or link.right.has_run_early)
  @full_backlog += Int(scheduled(sample, Limits { backlog: 1 << 30 }).switches != link.switches)
  @swap += Int(link.log.events.any(event => event is :swapped(_)))
}

fn scheduled(sample: Case, limits: Limits) -> Scheduler {
  (left, right, gap) = (sample.setup.left, sample.setup.right, sample.setup.cycles_per_pulse)
  times = Timeline.new(left.hertz, right.hertz, sample.setup.pulls, sample.duration)
  var link = Scheduler.new(times, gap, Cpu.new(left.program), Cpu.new(right.program), limits)
  link.run()
  link
}

// A long run has only two loops, so many more are tried alone.
fn is_kernel_same_as_plain(edit rng: Rng) -> Bool {
  sample = any_loop(edit rng)
  var fast = Cpu.new(sample.program), plain = plain_cpu.Cpu.new(sample.program)
  (fast.registers, plain.registers) = (sample.registers, sample.registers)
  var kernel = Kernel.new(fast.memory.value, sample.registers.pc, sample.bottom) else return true
  kernel.run(edit fast, 1 << 20)
  _ = plain.run(fast.cycle, plain_cpu.View {})
  (fast.registers, fast.cycle) == (plain.registers, plain.cycle) and fast.memory == plain.memory
}

fn main() {
  [first, count] = Env.args().filter_map(arg => arg.to_int()) else panic("usage: FIRST_SEED COUNT")
  var reached = Reached {}
  for seed in first..first + count {
    var rng = random.new(u64(seed))
    sample = any_long_case(edit rng)
    if not is_same_as_lockstep(sample) { panic("seed {seed}: batches and single cycles differ") }
    reached.count(sample)
    for _ in 0..30 {
      if not is_kernel_same_as_plain(edit rng) { panic("seed {seed}: a kernel is wrong") }
    }

    play_both(edit rng, sample) catch e { panic("seed {seed}: a link is wrong: {e}") }
    for _ in 0..10 {
      waiting = any_waiting_case(edit rng)
      play_both(edit rng, waiting) catch e { panic("seed {seed}: a wait is wrong: {e}") }
    }
  }

  Console.print("{count} long runs and links agree with single cycles: {reached}")
  if min(reached.hot_loop, min(reached.second_core, reached.swap)) < count / 10
      or reached.full_backlog < count / 200 {
    panic("too few of the runs got far enough")
  }
}
