// Holds the engine to the plain scheduler in tests/plain, switch for switch.

import random { Rng }
import ../assembler { assemble }
import ../hardware/timeline { Pull, never_instant }
import ../hardware/ports { Side }
import ../hardware/cpu { default_warm_up }
import ../tests/any_loop { any_loop }
import ../tests/traders { Manner, Work, session }
import ../tests/cases { Case, alone, any_case, any_long_case, any_lopsided_case }
import ../tests/plain/cpu as plain_cpu
import ../tests/plain/scheduler as plain_scheduler
import ../tests/schedulers { plain_scheduler_for, scheduler_for }

fn both_for(sample: Case, limits: Limits, warm_up: u16) -> (Scheduler, plain_scheduler.Scheduler) {
  (scheduler_for(sample, limits, warm_up), plain_scheduler_for(sample, limits.backlog))
}

// The plain scheduler's own tests show that none of its stops is needless.
fn expect_same_stops(sample: Case, limits: Limits, warm_up: u16) {
  var (fast, plain) = both_for(sample, limits, warm_up)
  var side = Side.left
  fast.right.park()
  while plain.position(side) != never_instant {
    fast.run_batch(side)
    plain.run_batch(side)
    has_finished = plain.position(side) == never_instant
    expect fast.line(side).position
      == if has_finished { never_cycle } else { plain.cpus[Int(side)].cycle }
    side = side.other()
  }
}

fn Scheduler.run_batch(edit self, side: Side) {
  match side {
    :left => @left.run_batch(edit @right, edit @log, @limits)
    :right => @right.run_batch(edit @left, edit @log, @limits)
  }
}

pub fn expect_same_as_plain(
  sample: Case,
  limits: Limits = Limits {},
  warm_up: u16 = default_warm_up,
) {
  expect_same_stops(sample, limits, warm_up)

  var (fast, plain) = both_for(sample, limits, warm_up)
  plain.run()
  expect fast.run() == plain.log
  expect_same_machines(fast, plain)
}

fn expect_same_machines(fast: Scheduler, plain: plain_scheduler.Scheduler) {
  expect fast.switches == plain.switches
  expect [fast.left.port, fast.right.port] == plain.wire.serial.ports
  expect_same_processor(fast.left.processor.cpu, plain.cpus[0])
  expect_same_processor(fast.right.processor.cpu, plain.cpus[1])
}

fn expect_same_processor(fast: Cpu, plain: plain_cpu.Cpu) {
  expect (fast.registers, fast.cycle, fast.activity)
    == (plain.registers, plain.cycle, plain.activity)
  expect fast.memory == plain.memory
}

test "the engine switches just where the plain scheduler does, whatever the limits" (seed: u64) {
  var rng = random.new(seed)
  for backlog in [1, 2, 5, 30, 1 << 16, 1 << 16, 1 << 16] {
    expect_same_as_plain(
      any_case(edit rng),
      Limits { backlog, unlogged: rng.below(4) },
      u16(rng.below(30)),
    )
  }
}

test "the schedulers agree on loops that run side by side, or change their own code" (seed: u64) {
  var rng = random.new(seed), sample = any_case(edit rng)
  sample.setup.left.program = any_loop(edit rng).program
  sample.setup.left.hertz = 30_000_000
  expect_same_as_plain(sample, warm_up: u16(rng.below(3)))
}

test "the schedulers agree on long runs, at the limits that `run` uses" (seed: u64) {
  set_time_limit(120s)
  var rng = random.new(seed)
  sample = any_long_case(edit rng)
  expect_same_as_plain(Case { ..sample, duration: min(sample.duration, 40ms) })
}

test "the schedulers agree when one clock is far slower than the other" (seed: u64) {
  var rng = random.new(seed)
  for _ in 0..5 {
    expect_same_as_plain(any_lopsided_case(edit rng), Limits { unlogged: 0 })
  }
}

test "the schedulers agree on a trading session" {
  var setup = session(each(Manner.all), each(Work.all), 16, 0s)
  setup.pulls = [Pull { at: 3ms, lasting: 5us }, Pull { at: 5ms, lasting: 1ms }]
  expect_same_as_plain(Case { setup, duration: 70ms }, warm_up: 300)
}

test "the schedulers agree when the other handheld runs early at every chance" (seed: u64) {
  var rng = random.new(seed)
  for backlog in [3, 1 << 16, 1 << 16, 1 << 16] {
    (quiet, least_work) = (rng.between(1, 8), rng.below(2) * 10)
    limits = Limits { backlog, unlogged: 2, quiet, least_work, long_quiet: 5 }
    expect_same_as_plain(any_case(edit rng), limits)
  }
}

// The plain scheduler keeps its wire and every pull, so it has nothing to carry over.
pub fn expect_same_when_resumed(
  edit rng: Rng,
  sample: Case,
  limits: Limits,
  reset_chance: F64 = 0.0,
) {
  (left, right, pulls) = (sample.setup.left, sample.setup.right, sample.setup.pulls)
  var (fast, plain) = both_for(Case { ..sample, duration: 0s }, limits, u16(rng.below(30)))
  _ = fast.run()
  cuts = List.filled_by(rng.below(20), _ => rng.below(sample.duration.micros()) * 1us)
  var from = 0s
  for until in cuts.sorted() + [sample.duration] {
    not_over = pulls.filter(pull => pull.at + (pull.lasting else from) >= from)
    entries = fast.advance(Timeline.new(left.hertz, right.hertz, not_over, until), from)
    plain.resume(Timeline.new(left.hertz, right.hertz, pulls, until))
    plain.run()
    expect entries == plain.log.take()
    expect_same_machines(fast, plain)
    from = until

    if not rng.chance(reset_chance) { continue }

    for side in Side.all.filter(_ => rng.chance(0.6)) {
      fast.reset(side)
      plain.reset(side)
    }

    // The plain scheduler logs a byte that's cut off at once, and the engine in its next stretch.
    expect fast.log.abandoned.filter_map(byte => byte.map(ending => Event.cut_off(ending)))
      == plain.log
    expect_same_machines(fast, plain)
  }
}

test "the schedulers agree after each of many advances" (seed: u64) {
  var rng = random.new(seed)
  for backlog in [1, 3, 1 << 16, 1 << 16] {
    limits = Limits { backlog, unlogged: rng.below(4), quiet: rng.between(1, 100), long_quiet: 5 }
    sample = if rng.chance(0.2) { any_lopsided_case(edit rng) } else { any_case(edit rng) }
    expect_same_when_resumed(edit rng, sample, limits)
  }
}

test "the schedulers agree when handhelds are reset between advances" (seed: u64) {
  var rng = random.new(seed)
  for backlog in [1, 3, 1 << 16, 1 << 16] {
    limits = Limits { backlog, unlogged: rng.below(4), quiet: rng.between(1, 100), long_quiet: 5 }
    sample = if rng.chance(0.2) { any_lopsided_case(edit rng) } else { any_case(edit rng) }
    expect_same_when_resumed(edit rng, sample, limits, reset_chance: 0.4)
  }
}

test "the schedulers agree when there are more hot loops than the engine keeps" {
  loops = List.filled_by(70, at => "count 40\nloop{at}: add {at}\nstore_x\ninc_x\nrepeat loop{at}")
  expect_same_as_plain(alone("top: point 0x1000\n{loops.join("\n")}\njump top", 20ms), warm_up: 5)
}

test "the schedulers agree when a hot loop is rewritten between its runs" {
  source =
    "top: count 50\npoint 0x1000\nnext: add 1\nstore_x\ninc_x\nrepeat next\nstore 6\njump top"
  expect_same_as_plain(alone(source, 1s), warm_up: 5)
}

fn Scheduler.line(self, side: Side) -> read Line {
  if side == :left { @left.line } else { @right.line }
}

// The sends and listens that one line keeps for the other handheld, which hasn't got to them yet.
fn kept_ahead(near: Line, far: Line) -> Int {
  from = far.timing.cycle_there(far.position)
  near.sends.count(send => send.first - near.timing.cycles_per_pulse >= from)
    + near.listens.count(listen => listen.from >= from)
}

test "a backlog never overflows, and cuts a batch short only when it's full" (seed: u64) {
  var rng = random.new(seed)
  for backlog in [1, 2, 5, 30] {
    limits = Limits { backlog, unlogged: rng.below(4) }
    var engine = scheduler_for(any_case(edit rng), limits)
    var side = Side.left
    engine.right.park()
    while engine.line(side).position != never_cycle {
      var unlimited = Scheduler { ..engine, limits: Limits { backlog: 1 << 30 } }
      unlimited.run_batch(side)
      engine.run_batch(side)

      kept = kept_ahead(engine.line(side), engine.line(side.other()))
      expect kept <= backlog
      expect kept == backlog or engine.line(side).position == unlimited.line(side).position
      side = side.other()
    }
  }
}

test "the lines drop their records once the log has them" {
  var sample = Case { setup: session(:sleeping, :usual, 16, 0s), duration: 100ms }
  sample.setup.left.program = assemble("top: nop\nsend\nwait\njump top")
  sample.setup.right.program = assemble("top: listen\nwait\njump top")
  var engine = scheduler_for(sample)
  expect engine.run().count(event => event is :swapped(_)) > 3000
  expect max(engine.left.line.sends.size, engine.right.line.listens.size) < 300
}
