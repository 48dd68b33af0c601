// Skips a program's retries while the cable is out. A command then replaces all of the port's state
// and reaches nobody, so a handheld that gives one in the same state twice is in a loop.

must not panic

import ../hardware/cpu { Cpu, Registers, max_cycles }

data Snapshot { registers: Registers, changes: u64, outage: Size }

// `commands` have been given since the snapshot, which was taken in `cycle`. A new one is taken
// after twice as many each time, which finds a loop of any length.
pub data Retries {
  snapshot: Snapshot? = none,
  cycle: Int = 0,
  commands: Int = 0,
  patience: Int = 1,
}

// Whether it could be up to date with a processor whose next command is in `cycle` or later.
pub spec fn Retries.is_before(self, cycle: Int) -> Bool {
  0 <= @cycle and 0 <= @commands <= cycle - @cycle and 0 < @patience <= @cycle + 1
}

// Call this after each command in an outage. It skips the whole turns that end by the cycle
// `until`.
pub fn Retries.skip(edit self, edit cpu: Cpu, outage: Size, until: Int) {
  proved require @is_before(cpu.cycle - 1), cpu.cycle <= until <= max_cycles

  claim @is_before(cpu.cycle)
  claim old cpu.cycle <= cpu.cycle <= until and cpu.activity == old cpu.activity

  now = Snapshot { registers: cpu.registers, changes: cpu.changes, outage }
  @commands += 1
  if @snapshot == now {
    period = cpu.cycle - @cycle
    cpu.skip((until - cpu.cycle) / period * period)
    (@cycle, @commands) = (cpu.cycle, 0)
  } else if @snapshot?.outage != outage {
    self = Retries { snapshot: now, cycle: cpu.cycle }
  } else if @commands >= @patience {
    self = Retries { snapshot: now, cycle: cpu.cycle, patience: 2 * @patience }
  }
}
