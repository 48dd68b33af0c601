import random
import ../tests/cases { Case, any_case }
import ../tests/plain/cpu as plain_cpu
import ../tests/plain/scheduler as plain_scheduler
import ../tests/plain/wire as plain_wire

fn expect_same_as_plain(sample: Case, limits: Limits) {
  (left, right, gap) = (sample.setup.left, sample.setup.right, sample.setup.cycles_per_pulse)
  times = Timeline.new(left.hertz, right.hertz, sample.setup.pulls, sample.duration)
  var fast = Scheduler.new(times, gap, Cpu.new(left.program), Cpu.new(right.program), limits)
  cpus = [plain_cpu.Cpu.new(left.program), plain_cpu.Cpu.new(right.program)]
  var plain =
    plain_scheduler.Scheduler.new(times, plain_wire.Wire.new(times, gap), cpus, limits.backlog)
  fast.run()
  plain.run()

  expect fast.switches == plain.switches
  expect fast.log.events == plain.log
  expect [fast.left.final_port, fast.right.final_port] == plain.wire.serial.ports
  expect_same_processor(fast.left.cpu, plain.cpus[0])
  expect_same_processor(fast.right.cpu, plain.cpus[1])
}

fn expect_same_processor(fast: Cpu, plain: plain_cpu.Cpu) {
  expect (fast.registers, fast.cycle, fast.activity)
    == (plain.registers, plain.cycle, plain.activity)
  expect fast.memory == plain.memory
}

test "it switches as often as the plain scheduler, whatever the limits" (seed: u64) {
  var rng = random.new(seed)
  for backlog in [1, 2, 5, 30, 1 << 16, 1 << 16, 1 << 16] {
    expect_same_as_plain(any_case(edit rng), Limits { backlog, unlogged: rng.below(4) })
  }
}
