// The interpreter and the kernels of its hot loops, working as one.

must not panic

import ../hardware/cpu { Cpu, Pause, View, max_cycles }
import ../loops/hot { HotLoops }

// `last_work` is about how long the last `timed_run` took, in cycles of the interpreter.
pub data Processor { cpu: Cpu, loops: HotLoops = HotLoops.new(), last_work: Int = 0 }

// Runs at least to the cycle `until` unless it pauses first, but starts nothing from `end` on.
pub inline fn Processor.run(edit self, view: View, until: Int, end: Int) -> Pause {
  proved require 0 <= until <= end <= max_cycles

  claim terminates
  claim @cpu.cycle >= old @cpu.cycle and @cpu.explains(result, old @cpu.cycle, until, view)
  claim result is not :hot_loop(_)
  claim (old @cpu).can_run(end) or (result == :finished and not @cpu.can_run(end))

  loop {
    invariant @cpu.cycle >= old @cpu.cycle and ((old @cpu).can_run(end) or not @cpu.can_run(end))
    decreases max_cycles - @cpu.cycle

    pause = @cpu.run(until, view)
    :hot_loop(bottom) = pause else return pause
    @loops.run(edit @cpu, bottom, end)
  }
}

pub fn Processor.timed_run(edit self, view: View, until: Int, end: Int) -> Pause {
  proved require 0 <= until <= end <= max_cycles

  claim terminates
  claim @cpu.cycle >= old @cpu.cycle and @cpu.explains(result, old @cpu.cycle, until, view)
  claim result is not :hot_loop(_)
  claim (old @cpu).can_run(end) or (result == :finished and not @cpu.can_run(end))

  (start, saved) = (@wakes_at(view), @loops.saved)
  pause = @run(view, until, end)
  @last_work = max((@cpu.cycle - start) -% (@loops.saved -% saved), 0)
  pause
}

// The cycle until which it may be doing nothing but wait for its port.
pub fn Processor.wakes_at(self, view: View) -> Int {
  max(@cpu.cycle, min(view.status.from, view.status.until))
}
