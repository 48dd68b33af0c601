import random
import ../cases { any_case }
import ../schedulers { plain_scheduler_for }

// What a stopped handheld would read if the other gave just this command, at this cycle. It's none
// if the other would still be asleep then.
fn Scheduler.answer_after(self, side: Side, cycle: Int, command: Command) -> u8? {
  other = side.other()
  var trial = self, is_asleep = @cpus[Int(other)].is_waiting()
  for earlier in @cpus[Int(other)].cycle..=cycle {
    trial.catch_up(@timeline.instant_of(other, earlier))
    if not trial.wire.serial.port(other).is_busy() { is_asleep = false }
  }

  if is_asleep { return none }

  trial.wire.obey(@timeline, other, cycle, command)
  trial.answer(side)
}

// What a stopped handheld reads if the other gives no more commands.
fn Scheduler.answer(take self, side: Side) -> u8 {
  @catch_up(@position(side))
  near = @wire.serial.port(side)
  end = @cpus[Int(side)].cycle + 1
  if @cpus[Int(side)].run(end, View {}) == :needs(:status) { near.mode.code } else { near.register }
}

// Searches the other's possible futures for one that changes the answer.
fn Scheduler.could_be_affected(self, side: Side) -> Bool {
  usual = @answer(side)
  for cycle in @cpus[Int(side.other())].cycle..@timeline.cycle_from(side.other(), @position(side)) {
    for command in [Command.stop, :listen(0x00), :send(0x00), :send(0xff)] {
      if @answer_after(side, cycle, command) is some(answer) and answer != usual { return true }
    }
  }

  false
}

test "a handheld only stops at a read that the other could still change" (seed: u64) {
  var rng = random.new(seed)
  for _ in 0..5 {
    var plain = plain_scheduler_for(any_case(edit rng)), side = Side.left
    while plain.position(side) != never_instant {
      plain.run_batch(side)
      expect plain.position(side) == never_instant or plain.could_be_affected(side)
      side = side.other()
    }
  }
}

test "a full backlog changes nothing but the switches" (seed: u64) {
  var rng = random.new(seed)
  for limit in 1..=8 {
    sample = any_case(edit rng)
    var roomy = plain_scheduler_for(sample), tight = plain_scheduler_for(sample, limit)
    roomy.run()
    tight.run()
    expect tight.log == roomy.log and tight.wire == roomy.wire and tight.cpus == roomy.cpus
  }
}
