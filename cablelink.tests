import ./tests/setups { drifting_pair, megahertz_pair, talkers, unplugged }

// Offers a byte, and then leaves the status at 0x100 and the shift register at 0x101.
fn one_byte(command: Str, byte: u8) -> Text {
  "set {byte}\n{command}\nwait\nstore 0x100\nreceive\nstore 0x101"
}

fn report(state: State) -> (u8, u8) { (state.memory[0x100], state.memory[0x101]) }

test "a transfer swaps both bytes, whichever side sends" (a: u8, b: u8, is_left_sending: Bool) {
  (left, right) = if is_left_sending { ("send", "listen") } else { ("listen", "send") }
  outcome = run(drifting_pair(one_byte(left, a), one_byte(right, b)), 1s)
  expect report(outcome.left) == (0, b) and report(outcome.right) == (0, a)
  expect outcome.log.size == 9
}

test "a pull leaves both with half a byte, and tells them so" {
  setup = drifting_pair(one_byte("send", 0xa5), one_byte("listen", 0x3c))
  outcome = run(Setup { ..setup, pulls: [Pull { at: 500us, lasting: 10us }] }, 1s)
  expect report(outcome.left) == (4, 0x53) and report(outcome.right) == (4, 0xca)
  expect outcome.log[5] == :cut_off(CutOff { sender: :left, pulses: 4 })
}

test "two senders are both unanswered" {
  outcome = run(drifting_pair(one_byte("send", 1), one_byte("send", 2)), 1s)
  expect report(outcome.left) == (3, 0xff) and report(outcome.right) == (3, 0xff)
}

test "a port carries on after its handheld has halted" {
  outcome = run(drifting_pair("set 1\nsend", "set 2\nlisten"), 1s)
  expect outcome.left.port.register == 2 and outcome.right.port.register == 1
  expect outcome.left.activity == :halted and outcome.left.cycle == 3
}

test "`receive` keeps the flags, and `status` sets both" {
  source = "set 3\ncompare 5\nreceive\njump_zero out\njump_carry on\nout: halt\non: status\nhalt"
  left = run(megahertz_pair(source), 100us).left
  expect (left.activity, left.cycle) == (:halted, 12)
  expect left.registers == Registers { a: 1, pc: 13, is_zero: false, has_carry: false }
}

test "handhelds that never use their ports run once each" {
  outcome = run(drifting_pair("spin: jump spin", "spin: jump spin"), 10ms)
  expect outcome.switches == 1 and outcome.log == []
  expect (outcome.left.cycle, outcome.right.cycle) == (41_946, 41_901)
}

test "a run of no time does nothing" {
  outcome = run(drifting_pair("send", "send"), 0s)
  expect outcome.left.cycle == 0 and outcome.left.port.mode == :idle and outcome.switches == 0
}

test "a program that's larger than memory is refused" {
  var setup = drifting_pair("", "")
  setup.right.program = List.filled(memory_size, u8(1))
  expect run(setup, 1us) succeeds
  setup.right.program.push(1)
  expect run(setup, 1us) fails ProgramTooLarge { side: :right }
}

fn switches_in(setup: Setup, duration: Duration) -> Int { run(setup, duration).switches }

test "handhelds that sleep on their ports switch once a byte" {
  outcome =
    run(drifting_pair("top: nop\nsend\nwait\njump top", "top: listen\nwait\njump top"), 100ms)
  expect outcome.log.count(event => event is :swapped(_)) == 102
  expect 102 <= outcome.switches <= 104
}

test "two polling listeners leapfrog a whole byte's time, and not at all with the cable out" {
  poll = "top: listen\npoll: status\ncompare 2\njump_zero poll\njump top"
  setup = drifting_pair(poll, poll)
  expect switches_in(setup, 100ms) == 103  // 100 ms is 102.4 times a byte's 4,096 cycles.
  expect switches_in(unplugged(setup), 100ms) == 1
}

test "a handheld that only gives commands stops for its backlog alone" {
  // That's 104,858 commands, and the backlog holds 65,536.
  expect switches_in(drifting_pair("top: listen\njump top", "spin: jump spin"), 100ms) == 2
}

test "a handheld stops at exactly 65,536 listens ahead" {
  // Its commands are in every fourth cycle, and the first isn't ahead.
  var setup = drifting_pair("top: listen\njump top", "spin: jump spin")
  (setup.left.hertz, setup.right.hertz) = (1_000_000, 1_000_000)
  expect switches_in(setup, 262_145us) == 1 and switches_in(setup, 262_146us) == 2
}

test "two handhelds that retry with the cable out for good run once each" {
  retry = "top: send\nwait\njump_nonzero top"
  expect switches_in(unplugged(drifting_pair(retry, retry)), 1h) == 1
}

test "a command that starts no transfer doesn't count toward the backlog" {
  // Each gives 104,858 commands. A port that's sending ignores all but one in 1,024.
  command = each("stop", "send")
  expect switches_in(drifting_pair("top: {command}\njump top", "spin: jump spin"), 100ms) == 1
}

test "the longest run that's allowed works, at the fastest clocks and the slowest pulses" {
  var setup =
    drifting_pair("top: send\nwait\nlisten\nwait", "listen\nwait\npoll: status\njump poll")
  (setup.left.hertz, setup.right.hertz, setup.cycles_per_pulse) = (1 << 31, 1 << 31, 0xffff_ffff)
  longest = Duration.from_seconds(1 << 31)
  outcome = run(setup, longest)
  expect outcome.left.cycle == 1 << 62 and outcome.right.port.mode == :done
  expect run(setup, longest + 1us) fails :too_long
}

test "sleeping through a year costs nothing" {
  outcome = run(drifting_pair("listen\nwait", "listen\nwait"), 365 * 24h)
  expect outcome.left.cycle == 365 * 86_400 * 4_194_304 and outcome.switches <= 3
}

test "a sender doesn't stop for a handheld that's too slow to have listened again" {
  var setup = drifting_pair("count 9\nfirst: send\nrepeat first\nwait", "spin: jump spin")
  setup.cycles_per_pulse = 1
  setup.right.hertz = 1000
  expect switches_in(setup, 10ms) == 1
}

test "a refusal says what's wrong" {
  expect "{ProgramTooLarge { side: :left }}" == "the left program doesn't fit in 65536 bytes"
  expect "{TimingError.invalid_pull(2)}" == "pulls[2] has a negative time"
  expect run(drifting_pair("", ""), -1s) fails :negative_duration
}

test "a listener that's too slow to read its port again still gets the pulses before a pull" {
  var setup = drifting_pair("listen\nspin: jump spin", "set 0xff\nsend")
  (setup.left.hertz, setup.right.hertz, setup.cycles_per_pulse) = (1, 1000, 10)
  setup.pulls = [Pull { at: 30ms }]
  expect run(setup, 1s).left.port == Port { mode: :pulled, offered: 0, register: 3, pulses: 2 }
}

test "a link keeps nothing of a stretch that's over" {
  var setup = drifting_pair("top: send\nwait\njump top", "top: listen\nwait\njump top")
  setup.pulls = List.filled_by(100, at => Pull { at: at * 3ms, lasting: 1us })
  var link = Link.new(setup)
  expect link.advance(1s).size > 8000
  expect link.engine.log.events == [] and link.engine.log.changes == []
  for machine in [link.engine.left, link.engine.right] {
    expect machine.line.timing.outages.size == 1
  }

  for _ in 0..1000 { _ = link.advance(1ms) }
  for line in [link.engine.left.line, link.engine.right.line] {
    expect line.record_count() <= 3 and line.timing.outages.size == 1
  }
}

// The cycles so far that weren't skipped as part of an idle loop. It's here because only this file
// can see inside a Link, and tests/idle_loops.tests uses it.
pub fn cycles_run(link: Link, side: Side) -> Int {
  machine = if side == :left { link.engine.left } else { link.engine.right }
  machine.processor.cpu.cycle - machine.processor.cpu.idle.skipped
}
