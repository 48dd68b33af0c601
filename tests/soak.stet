// Holds generated programs to the plain versions in an optimized build, which is the only way to
// use vectors and two real cores. Its arguments are the first seed and how many to try.

import random
import ./any_loop { any_loop }
import ./any_wait { any_waiting_case }
import ./cases { Case, any_long_case }
import ./comparisons { compare_kernel_with_plain, compare_run_with_lockstep }
import ./play { play_both }
import ./schedulers { scheduler_for }
import ../engine/scheduler { Limits }

// How many of the long runs got to each thing that short ones don't.
data Reached { hot_loop: Int = 0, second_core: Int = 0, full_backlog: Int = 0, swap: Int = 0 }

// An Outcome doesn't say how it was worked out, so this runs the engine itself.
fn Reached.count(edit self, sample: Case) {
  var engine = scheduler_for(sample), roomy = scheduler_for(sample, Limits { backlog: 1 << 30 })
  log = engine.run()
  _ = roomy.run()
  @hot_loop += Int(engine.left.processor.loops.saved > 0 or engine.right.processor.loops.saved > 0)
  @second_core += Int(engine.left.has_run_early or engine.right.has_run_early)
  @full_backlog += Int(roomy.switches != engine.switches)
  @swap += Int(log.any(event => event is :swapped(_)))
}

fn main() {
  [first, count] = Env.args().filter_map(arg => arg.to_int()) else panic("usage: FIRST_SEED COUNT")
  var reached = Reached {}
  for seed in first..first + count {
    var rng = random.new(u64(seed))
    sample = any_long_case(edit rng)
    compare_run_with_lockstep(sample.setup, sample.duration) catch e {
      panic("seed {seed}: a run is wrong: {e}")
    }

    reached.count(sample)

    // A long run has only two loops, so many more are tried alone.
    for _ in 0..30 {
      alone = any_loop(edit rng)
      _ = compare_kernel_with_plain(alone) catch e { panic("seed {seed}: a kernel is wrong: {e}") }
    }

    play_both(edit rng, sample) catch e { panic("seed {seed}: a link is wrong: {e}") }
    for _ in 0..10 {
      waiting = any_waiting_case(edit rng)
      play_both(edit rng, waiting) catch e { panic("seed {seed}: a wait is wrong: {e}") }
    }
  }

  Console.print("{count} long runs and links agree with single cycles: {reached}")
  if min(reached.hot_loop, min(reached.second_core, reached.swap)) < count / 10
      or reached.full_backlog < count / 200 {
    panic("too few of the runs got far enough")
  }
}
