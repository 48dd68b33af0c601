import random
import ./tests/any_wait { any_idle_loop, longest_busy_turn }
import ./tests/lockstep
import ./tests/setups { drifting_pair, megahertz_pair, talkers, unplugged }

// Offers a byte, and then leaves the status at 0x100 and the shift register at 0x101.
fn one_byte(command: Str, byte: u8) -> Text {
  "set {byte}\n{command}\nwait\nstore 0x100\nreceive\nstore 0x101"
}

fn report(state: State) -> (u8, u8) { (state.memory[0x100], state.memory[0x101]) }

test "a transfer swaps both bytes, whichever side sends" (a: u8, b: u8, is_left_sending: Bool) {
  (left, right) = if is_left_sending { ("send", "listen") } else { ("listen", "send") }
  outcome = run(drifting_pair(one_byte(left, a), one_byte(right, b)), 1s)
  expect report(outcome.left) == (0, b) and report(outcome.right) == (0, a)
  expect outcome.log.size == 9
}

test "a pull leaves both with half a byte, and tells them so" {
  setup = drifting_pair(one_byte("send", 0xa5), one_byte("listen", 0x3c))
  outcome = run(Setup { ..setup, pulls: [Pull { at: 500us, lasting: 10us }] }, 1s)
  expect report(outcome.left) == (4, 0x53) and report(outcome.right) == (4, 0xca)
  expect outcome.log[5] == :cut_off(CutOff { sender: :left, pulses: 4 })
}

test "two senders are both unanswered" {
  outcome = run(drifting_pair(one_byte("send", 1), one_byte("send", 2)), 1s)
  expect report(outcome.left) == (3, 0xff) and report(outcome.right) == (3, 0xff)
}

test "a port carries on after its handheld has halted" {
  outcome = run(drifting_pair("set 1\nsend", "set 2\nlisten"), 1s)
  expect outcome.left.port.register == 2 and outcome.right.port.register == 1
  expect outcome.left.activity == :halted and outcome.left.cycle == 3
}

test "`receive` keeps the flags, and `status` sets both" {
  source = "set 3\ncompare 5\nreceive\njump_zero out\njump_carry on\nout: halt\non: status\nhalt"
  left = run(megahertz_pair(source), 100us).left
  expect (left.activity, left.cycle) == (:halted, 12)
  expect left.registers == Registers { a: 1, pc: 13, is_zero: false, has_carry: false }
}

test "handhelds that never use their ports run once each" {
  outcome = run(drifting_pair("spin: jump spin", "spin: jump spin"), 10ms)
  expect outcome.switches == 1 and outcome.log == []
  expect (outcome.left.cycle, outcome.right.cycle) == (41_946, 41_901)
}

test "a run of no time does nothing" {
  outcome = run(drifting_pair("send", "send"), 0s)
  expect outcome.left.cycle == 0 and outcome.left.port.mode == :idle and outcome.switches == 0
}

test "a program that's larger than memory is refused" {
  var setup = drifting_pair("", "")
  setup.right.program = List.filled(memory_size, u8(1))
  expect run(setup, 1us) succeeds
  setup.right.program.push(1)
  expect run(setup, 1us) fails ProgramTooLarge { side: :right }
}

fn switches_in(setup: Setup, duration: Duration) -> Int { run(setup, duration).switches }

test "handhelds that sleep on their ports switch once a byte" {
  outcome =
    run(drifting_pair("top: nop\nsend\nwait\njump top", "top: listen\nwait\njump top"), 100ms)
  expect outcome.log.count(event => event is :swapped(_)) == 102
  expect 102 <= outcome.switches <= 104
}

test "two polling listeners leapfrog a whole byte's time, and not at all with the cable out" {
  poll = "top: listen\npoll: status\ncompare 2\njump_zero poll\njump top"
  setup = drifting_pair(poll, poll)
  expect switches_in(setup, 100ms) == 103  // 100 ms is 102.4 times a byte's 4,096 cycles.
  expect switches_in(unplugged(setup), 100ms) == 1
}

test "a handheld that only gives commands stops for its backlog alone" {
  // That's 104,858 commands, and the backlog holds 65,536.
  expect switches_in(drifting_pair("top: listen\njump top", "spin: jump spin"), 100ms) == 2
}

test "it stops at exactly 65,536 listens ahead" {
  // Its commands are in every fourth cycle, and the first isn't ahead.
  var setup = drifting_pair("top: listen\njump top", "spin: jump spin")
  (setup.left.hertz, setup.right.hertz) = (1_000_000, 1_000_000)
  expect switches_in(setup, 262_145us) == 1 and switches_in(setup, 262_146us) == 2
}

test "two handhelds that retry with the cable out for good run once each" {
  retry = "top: send\nwait\njump_nonzero top"
  expect switches_in(unplugged(drifting_pair(retry, retry)), 1h) == 1
}

test "a command that starts no transfer doesn't count toward the backlog" {
  // Each gives 104,858 commands. A port that's sending ignores all but one in 1,024.
  command = each("stop", "send")
  expect switches_in(drifting_pair("top: {command}\njump top", "spin: jump spin"), 100ms) == 1
}

test "the longest run that's allowed works, at the fastest clocks and the slowest pulses" {
  var setup =
    drifting_pair("top: send\nwait\nlisten\nwait", "listen\nwait\npoll: status\njump poll")
  (setup.left.hertz, setup.right.hertz, setup.cycles_per_pulse) = (1 << 31, 1 << 31, 0xffff_ffff)
  longest = Duration.from_seconds(1 << 31)
  outcome = run(setup, longest)
  expect outcome.left.cycle == 1 << 62 and outcome.right.port.mode == :done
  expect run(setup, longest + 1us) fails :too_long
}

test "sleeping through a year costs nothing" {
  outcome = run(drifting_pair("listen\nwait", "listen\nwait"), 365 * 24h)
  expect outcome.left.cycle == 365 * 86_400 * 4_194_304 and outcome.switches <= 3
}

test "a sender doesn't stop for a handheld that's too slow to have listened again" {
  var setup = drifting_pair("count 9\nfirst: send\nrepeat first\nwait", "spin: jump spin")
  setup.cycles_per_pulse = 1
  setup.right.hertz = 1000
  expect switches_in(setup, 10ms) == 1
}

test "a refusal says what's wrong" {
  expect "{ProgramTooLarge { side: :left }}" == "the left program doesn't fit in 65536 bytes"
  expect "{TimingError.invalid_pull(2)}" == "pulls[2] has a negative time"
  expect run(drifting_pair("", ""), -1s) fails :negative_duration
}

test "polling through a year costs nothing" {
  outcome = run(drifting_pair("poll: status\njump poll", "nop\npoll: status\njump poll"), 365 * 24h)
  expect outcome.left.cycle == 365 * 86_400 * 4_194_304 and outcome.switches == 1
  expect outcome.right.cycle == 365 * 86_400 * 4_190_000 + 1
}

test "retrying through a day with the cable out costs nothing" {
  retry = "top: stop\nsend\nwait\njump_nonzero top"
  outcome = run(unplugged(drifting_pair(retry, "halt")), 24h)
  expect outcome.left.cycle == 86_400 * 4_194_304 and outcome.log == [:unplugged(0s)]
}

test "a listener that's too slow to read its port again still gets the pulses before a pull" {
  var setup = drifting_pair("listen\nspin: jump spin", "set 0xff\nsend")
  (setup.left.hertz, setup.right.hertz, setup.cycles_per_pulse) = (1, 1000, 10)
  setup.pulls = [Pull { at: 30ms }]
  expect run(setup, 1s).left.port == Port { mode: :pulled, offered: 0, register: 3, pulses: 2 }
}

// The cycles so far that weren't skipped as part of an idle loop.
fn Link.cycles_run(self, side: Side) -> Int {
  machine = if side == :left { @engine.left } else { @engine.right }
  machine.processor.cpu.cycle - machine.processor.cpu.idle.skipped
}

test "an idle retry is soon skipped, though the program retried for long before it" {
  // The first loop takes 25.4 million cycles.
  source = """
           set 128
           swap
    busy:  send
           set 0
    pause: count 0
    tick:  repeat tick
           add 255
           jump_nonzero pause
           swap
           add 255
           swap
           jump_nonzero busy
    idle:  send
           jump idle
    """
  var link = Link.new(unplugged(drifting_pair(source, "halt")))
  _ = link.advance(1h)
  expect link.cycles_run(:left) < 25_400_000 + 5_000_000
}

test "any idle loop is skipped within 5 million cycles, whatever came before it" (seed: u64) {
  set_time_limit(120s)
  var rng = random.new(seed)
  busy_turns = u8(rng.below(160))
  var link = Link.new(any_idle_loop(edit rng, busy_turns).setup)
  _ = link.advance(1h)
  expect link.cycles_run(:left) < Int(busy_turns) * longest_busy_turn + 5_000_000
}

fn Link.play(edit self, frames: Int) -> List<Event> {
  var log = List<Event>()
  for _ in 0..frames { log.append(@advance(16_667us)) }
  log
}

fn place(state: State) -> (Int, u16, Mode, u8) {
  (state.cycle, state.registers.pc, state.port.mode, state.port.register)
}

test "ten minutes of frames with the cable out run only what's left over of a round" {
  var link = Link.new(unplugged(talkers()))
  expect link.play(36_000) == [:unplugged(0s)]
  expect place(link.state(:left)) == (2_516_632_732, 4, :pulled, 12)
  expect place(link.state(:right)) == (2_514_050_280, 0, :pulled, 75)

  // A round is 256 turns of 8 cycles. A frame is 34 rounds, and 274 cycles on the left or 203 on
  // the right.
  for side in Side.all { expect link.cycles_run(side) < 36_000 * 300 }
}

test "so they do with a write and a reset in the middle" {
  var link = Link.new(unplugged(talkers()))
  expect link.play(18_000) == [:unplugged(0s)]
  link.write(:left, 1, [9])
  link.reset(:right)
  expect link.play(18_000) == []
  expect place(link.state(:left)) == (2_516_632_732, 4, :pulled, 160)
  expect place(link.state(:right)) == (2_514_050_280, 4, :pulled, 169)
  for side in Side.all { expect link.cycles_run(side) < 36_000 * 300 }
}

test "no advance has to find an idle loop again, if nothing has disturbed it" (seed: u64) {
  var rng = random.new(seed)
  for _ in 0..3 {
    sample = any_idle_loop(edit rng)
    var link = Link.new(sample.setup), plain = lockstep.Link.new(sample.setup)
    round = sample.measure_round(edit plain)
    _ = link.advance(1h)

    for _ in 0..10 {
      match rng.below(5) {
        0 => link.write(:left, 0x200, link.state(:left).memory[0x200..0x1000])
        1 => link.write(:right, 0x200, [u8(rng.below(256))])
        2 => link.reset(:right)
        else => {}
      }

      // It runs up to its port, and what's left over at the end. A poll also stops after the
      // scheduler's 4,000 quiet cycles.
      before = link.cycles_run(:left)
      _ = link.advance(rng.below(1_000_000) * 1us)
      expect link.cycles_run(:left) - before <= 2 * round / sample.turns + round + 4000
    }
  }
}

test "a link keeps nothing of a stretch that's over" {
  var setup = drifting_pair("top: send\nwait\njump top", "top: listen\nwait\njump top")
  setup.pulls = List.filled_by(100, at => Pull { at: at * 3ms, lasting: 1us })
  var link = Link.new(setup)
  expect link.advance(1s).size > 8000
  expect link.engine.log.events == [] and link.engine.log.changes == []
  for _ in 0..1000 { _ = link.advance(1ms) }
  for line in [link.engine.left.line, link.engine.right.line] {
    expect line.record_count() <= 3 and line.timing.outages.size == 1
  }
}
