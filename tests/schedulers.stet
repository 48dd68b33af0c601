// Builds either scheduler for a case, for tests that set its limits or look inside it.

import ./cases { Case }
import ./plain/cpu as plain_cpu
import ./plain/scheduler as plain
import ./plain/wire { Wire }
import ../engine/scheduler { Limits, Scheduler }
import ../hardware/cpu { Cpu, default_warm_up }
import ../hardware/timeline { Timeline }

pub fn scheduler_for(
  sample: Case,
  limits: Limits = Limits {},
  warm_up: u16 = default_warm_up,
) -> Scheduler {
  setup = sample.setup
  (left, right) = (Cpu.new(setup.left.program, warm_up), Cpu.new(setup.right.program, warm_up))
  Scheduler.new(timeline_of(sample), setup.cycles_per_pulse, left, right, limits)
}

pub fn plain_scheduler_for(
  sample: Case,
  backlog_limit: Size = plain.default_backlog_limit,
) -> plain.Scheduler {
  (setup, times) = (sample.setup, timeline_of(sample))
  cpus = [plain_cpu.Cpu.new(setup.left.program), plain_cpu.Cpu.new(setup.right.program)]
  plain.Scheduler.new(times, Wire.new(times, setup.cycles_per_pulse), cpus, backlog_limit)
}

fn timeline_of(sample: Case) -> Timeline {
  setup = sample.setup
  Timeline.new(setup.left.hertz, setup.right.hertz, setup.pulls, sample.duration)
}
