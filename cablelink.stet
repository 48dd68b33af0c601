// Emulates two handhelds that are joined by a bit-serial cable. Each runs in batches that are as
// long as the other allows, and the result is that of alternating them one cycle at a time.

pub module

must not panic
must terminate

part link

import ./engine/scheduler { Machine, Scheduler }
import ./hardware/cable { Cable }
import ./hardware/cpu { Cpu }
import ./hardware/ports
import ./hardware/timeline { Timeline, first_cycle, is_possible, is_too_long }
import ./hardware/wire

pub type PulseCount = ports.PulseCount
pub type Side = ports.Side
pub type Port = ports.Port
pub type Mode = ports.Mode
pub type Registers = cpu.Registers
pub type Activity = cpu.Activity
pub type Hertz = timeline.Hertz
pub type Pull = timeline.Pull
pub type TimingError = timeline.TimingError
pub type PulseCycles = wire.PulseCycles
pub type Event = wire.Event
pub type Pulse = wire.Pulse
pub type Swap = wire.Swap
pub type CutOff = wire.CutOff

pub const memory_size = cpu.memory_size

// The program is loaded at address 0, and the rest of memory is zero.
pub data Handheld { program: List<u8>, hertz: Hertz }

// Pulls may be in any order, and may overlap.
pub data Setup {
  left: Handheld,
  right: Handheld,
  pulls: List<Pull> = [],
  cycles_per_pulse: PulseCycles = 512,
}

// `cycle` is when the instruction at `registers.pc` would start, or when it halted or crashed.
pub data State {
  memory: List<u8>,
  registers: Registers,
  port: Port,
  activity: Activity,
  cycle: Int,
}

// `switches` counts the times that the emulator went from one handheld to the other.
pub data Outcome { left: State, right: State, log: List<Event>, switches: Int }

pub data ProgramTooLarge { side: Side }

ProgramTooLarge is Shown {
  fn text(self) -> Text {
    "the {@side.name} program doesn't fit in {memory_size} bytes"
  }
}

// Turns both handhelds on together, and runs everything that happens before `duration` has passed.
pub fn run(setup: Setup, duration: Duration) -> Outcome fails ProgramTooLarge | TimingError {
  claim terminates
  claim succeeds
    == (max(setup.left.program.size, setup.right.program.size) <= memory_size
      and is_possible(setup.left.hertz, setup.right.hertz, setup.pulls, duration))
  claim if succeeds {
    result.left.has_run_for(duration, setup.left.hertz)
      and result.right.has_run_for(duration, setup.right.hertz)
  }

  var engine = power_on(setup, duration)
  log = engine.run()
  Outcome {
    left: state_of(engine.left),
    right: state_of(engine.right),
    log,
    switches: engine.switches,
  }
}

// Whether it has no instruction left that starts before `duration` has passed.
spec fn State.has_run_for(self, duration: Duration, hertz: Hertz) -> Bool {
  @activity != :running or @cycle >= first_cycle(duration, hertz)
}

fn power_on(setup: Setup, duration: Duration) -> Scheduler {
  (left, right) = (load(setup.left, :left), load(setup.right, :right))
  times = Timeline.new(setup.left.hertz, setup.right.hertz, setup.pulls, duration)
  Scheduler.new(times, setup.cycles_per_pulse, left, right)
}

fn load(handheld: Handheld, side: Side) -> Cpu {
  if handheld.program.size > memory_size { fail ProgramTooLarge { side } }
  Cpu.new(handheld.program)
}

fn state_of(machine: Machine) -> State {
  State {
    memory: copy machine.processor.cpu.memory.value[..],
    registers: machine.processor.cpu.registers,
    port: machine.port,
    activity: machine.processor.cpu.activity,
    cycle: machine.processor.cpu.cycle,
  }
}
