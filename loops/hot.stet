// Keeps a kernel for each hot loop, and leaves a loop to the interpreter when that doesn't pay.
// Whatever it decides, only the speed changes.

must not panic

import ./kernel { Kernel }
import ../hardware/cpu { Cpu, max_cycles }

// How many turns a loop is left alone for, after its kernel has been no use.
const long_rest = u16.max_value()

// When there are this many, a new loop takes the place of an old one.
const most_loops = 64

// `credit` is about how many cycles' time the kernel has saved lately. With no kernel, the loop is
// traced again after `rests_left` more rests, in case its code has changed.
data HotLoop { kernel: Kernel?, credit: Int = first_credit, rests_left: Size = 16 }
  where 0 <= credit <= most_credit

const first_credit = 1000
const most_credit = 20_000

// `tops` has the address of each of `loops`. `saved` counts all of the time that they've saved, and
// may wrap.
pub type HotLoops {
  tops: List<u16> = [],
  loops: List<HotLoop> = [],
  next_to_evict: Size = 0,
  pub readonly saved: Int = 0,
}
  claim @tops.size == @loops.size and @next_to_evict < most_loops

pub fn HotLoops.new() -> HotLoops { HotLoops {} }

// Runs turns of the loop that the processor is at the top of, if it can. Only the jump back from
// `bottom` can start a new kernel.
pub fn HotLoops.run(edit self, edit cpu: Cpu, bottom: u16?, end: Int) {
  proved require 0 <= end <= max_cycles

  claim terminates
  claim old cpu.cycle <= cpu.cycle <= max(old cpu.cycle, end) and cpu.activity == old cpu.activity

  top = cpu.registers.pc
  at = @tops.find(top) else return if bottom is some(jump) { @add(edit cpu, jump) }

  edit hot = @loops[at]
  if edit hot.kernel is some(kernel) {
    if kernel.matches(cpu.memory.value) {
      start = cpu.cycle
      cost = kernel.run(edit cpu, end)
      saving = cpu.cycle - start - cost
      @saved = @saved +% saving
      credit = min(hot.credit + saving, most_credit)
      hot.credit = if credit >= 0 { credit } else { first_credit }
      if credit >= 0 { return }
    } else {
      hot = HotLoop { kernel: none }
    }
  } else if hot.rests_left > 0 {
    hot.rests_left -= 1
  } else {
    return @remove(at)
  }

  cpu.set_countdown(top, long_rest)
}

fn HotLoops.add(edit self, edit cpu: Cpu, bottom: u16) {
  if @tops.size == most_loops {
    at = @next_to_evict
    cpu.set_countdown(@tops[at], long_rest)
    @remove(at)
    @next_to_evict = (at + 1) % most_loops
  }

  top = cpu.registers.pc

  // The interpreter gives the same answers, so a plan that fails its checks costs only time.
  kernel = Kernel.new(cpu.memory.value, top, bottom) catch _ { none }
  @tops.push(top)
  @loops.push(HotLoop { kernel })
}

fn HotLoops.remove(edit self, at: Size) {
  proved require at < @tops.size

  @tops.swap_remove(at)
  @loops.swap_remove(at)
}
