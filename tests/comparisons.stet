// Holds the package to the plain versions. The tests and the soak both use these, so they fail with
// a Difference where a test would use `expect`.

import cablelink { Setup, State }
import ./any_loop { Loop }
import ./lockstep
import ./plain/cpu as plain_cpu
import ../hardware/cpu { Cpu, max_cycles }
import ../loops/kernel { Kernel }

// The first thing that differed, and what each version had for it.
pub data Difference { what: Text, fast: Text, plain: Text }

pub fn compare<T: Equal + Shown>(what: Str, fast: T, plain: T) {
  if fast != plain { fail Difference { what, fast: "{fast}", plain: "{plain}" } }
}

// It reports just the first item that differs, since a memory or a log is too long to read.
pub fn compare_items<T: Equal + Shown>(what: Str, fast: [T], plain: [T]) {
  if fast == plain { return }

  for at in 0..min(fast.size, plain.size) {
    if fast[at] != plain[at] { compare("{what}[{at}]", fast[at], plain[at]) }
  }

  compare("the size of {what}", fast.size, plain.size)
}

pub fn compare_states(whose: Str, fast: State, plain: State) {
  if fast == plain { return }

  compare_items("{whose} memory", fast.memory, plain.memory)
  compare("{whose} state", State { ..fast, memory: [] }, State { ..plain, memory: [] })
}

pub fn compare_run_with_lockstep(setup: Setup, duration: Duration) {
  (fast, plain) = (cablelink.run(setup, duration), lockstep.run(setup, duration))
  compare_items("log", fast.log, plain.log)
  compare_states("left's", fast.left, plain.left)
  compare_states("right's", fast.right, plain.right)
}

// Returns the cycles that the loop's kernel ran, which is 0 if it has none.
pub fn compare_kernel_with_plain(sample: Loop, end: Int = 1 << 20) -> Int {
  require 0 <= end <= max_cycles

  var fast = Cpu.new(sample.program), plain = plain_cpu.Cpu.new(sample.program)
  (fast.registers, plain.registers) = (sample.registers, sample.registers)
  var kernel = Kernel.new(fast.memory.value, sample.registers.pc, sample.bottom) else return 0
  kernel.run(edit fast, end)

  _ = plain.run(fast.cycle, plain_cpu.View {})
  compare("whether it kept to the end", fast.cycle <= end, true)
  compare("registers and cycle", (fast.registers, fast.cycle), (plain.registers, plain.cycle))
  compare_items("memory", fast.memory.value, plain.memory.value)
  fast.cycle
}
