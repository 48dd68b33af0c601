// All of the tests of idle loops (hardware/idle.stet). A loop that isn't skipped takes a test past
// its limit of steps.

import cablelink { Event, Link, Mode, Pull, Setup, Side, State, Swap, cycles_run }
import random
import ./any_wait { IdleLoop, any_idle_loop, any_waiting_case, longest_busy_turn }
import ./cases { alone }
import ./lockstep
import ./play { play_both }
import ./setups { drifting_pair, megahertz_pair, talkers, unplugged }
import ../assembler { assemble }
import ../engine/scheduler { Limits, expect_same_as_plain, expect_same_when_resumed }

// First, loops that are skipped, and that end up just where single cycles would.

test "polling through a year costs nothing" {
  outcome = cablelink.run(
    drifting_pair("poll: status\njump poll", "nop\npoll: status\njump poll"),
    365 * 24h,
  )
  expect outcome.left.cycle == 365 * 86_400 * 4_194_304 and outcome.switches == 1
  expect outcome.right.cycle == 365 * 86_400 * 4_190_000 + 1
}

test "retrying through a day with the cable out costs nothing" {
  retry = "top: stop\nsend\nwait\njump_nonzero top"
  outcome = cablelink.run(unplugged(drifting_pair(retry, "halt")), 24h)
  expect outcome.left.cycle == 86_400 * 4_194_304 and outcome.log == [:unplugged(0s)]
}

// Whether the entries are a byte's eight pulses, from the cycle `first`, and then its swap.
fn is_one_swap(entries: [Event], first: Int, swap: Swap) -> Bool {
  cycles = entries.filter_map(entry => if entry is :pulse(pulse) { pulse.cycle } else { none })
  cycles == List.filled_by(8, at => first + 512 * at) and entries[8..] == [:swapped(swap)]
}

const two_calls = """
         call offer
         call sleep
         jump_nonzero retry
         halt
  offer: set 5
         send
         ret
  sleep: wait
         ret
  """

test "a retry that calls two subroutines is skipped" {
  outcome = cablelink.run(unplugged(drifting_pair("retry: {two_calls}")), 1h)
  left = outcome.left
  expect (left.activity, left.cycle, left.registers.pc) == (:running, 15_099_494_400, 0)
  expect (left.registers.a, left.port.mode, left.memory[0xfffe]) == (4, :pulled, 6)
  expect outcome.log == [:unplugged(0s)] and outcome.switches == 1
}

test "a retry that was skipped gets through when the cable comes back" {
  setup =
    drifting_pair("retry: {two_calls}", "again: set 9\nlisten\nwait\njump_nonzero again\nhalt")
  outcome = cablelink.run(Setup { ..setup, pulls: [Pull { at: 0s, lasting: 1h }] }, 1h + 10ms)
  expect outcome.log[..2] == [:unplugged(0s), :plugged_in(1h)]
  expect is_one_swap(outcome.log[2..], 15_099_494_917, Swap { sender: :left, sent: 5, answer: 9 })
  expect (outcome.left.activity, outcome.left.cycle) == (:halted, 15_099_498_506)
  expect (outcome.right.activity, outcome.right.cycle) == (:halted, 15_084_004_101)
}

test "a poll that calls two subroutines is skipped, and sees a byte arrive" {
  var link = Link.new(drifting_pair("""
           listen
    poll:  call idle
           call check
           compare 2
           jump_zero poll
           halt
    check: status
    idle:  ret
    """))
  expect link.advance(1h) == []
  waiting = link.state(:left)
  expect (waiting.cycle, waiting.registers.pc, waiting.registers.sp) == (15_099_494_400, 14, 0xfffe)

  link.write(:right, 0, assemble("set 9\nsend\nwait\nhalt"))
  link.reset(:right)
  expect is_one_swap(link.advance(10ms), 15_084_000_514, Swap {
    sender: :right,
    sent: 9,
    answer: 0,
  })

  left = link.state(:left)
  expect (left.activity, left.cycle, left.port.register) == (:halted, 15_099_498_513, 9)
}

test "a poll that sets a flag and clears it is skipped" {
  source =
    "listen\npoll: set 1\nstore 0x200\nset 0\nstore 0x200\nstatus\ncompare 2\njump_zero poll\nhalt"
  left = cablelink.run(drifting_pair(source), 1h).left
  expect (left.cycle, left.registers.pc) == (15_099_494_401, 1)
  expect (left.port.mode, left.memory[0x200]) == (:listening, 0)
}

test "a retry that counts its tries loses none" {
  setup = unplugged(drifting_pair("retry: load 0x200\nadd 1\nstore 0x200\n{two_calls}"))
  left = cablelink.run(setup, 1s).left
  expect (left.cycle, left.registers.pc) == (4_194_306, 3)
  expect (left.registers.a, left.memory[0x200]) == (89, 89)
}

test "a poll is skipped though its delay routine was hot before it" {
  setup = drifting_pair("""
           set 30
    warm:  call delay
           add 255
           jump_nonzero warm
           listen
    poll:  call delay
           status
           compare 2
           jump_zero poll
           halt
    delay: count 0
    tick:  call idle
           repeat tick
    idle:  ret
    """)
  left = cablelink.run(setup, 24h).left
  expect (left.cycle, left.registers.pc, left.port.mode) == (362_387_865_602, 29, :listening)
  expect (left.registers.c, left.registers.sp) == (105, 0xfffc)
}

test "a loop that takes millions of cycles to come round is skipped too" {
  // A turn takes 100 cycles, and 65,536 of them bring `x` and 0x200 back.
  source = "top: inc_x\nload 0x200\nadd 1\nstore 0x200\ncount 28\ntick: repeat tick\nnop"
  var setup = unplugged(drifting_pair("{source}\n{each("status", "send")}\njump top"))
  setup.left.hertz = 1_000_000
  turns = 123_456_789_012
  left = cablelink.run(setup, turns * 100us).left
  expect (left.cycle, left.registers.pc) == (100 * turns, 0)
  expect (left.registers.x, left.memory[0x200]) == (u16.wrap(turns), u8.wrap(turns))
}

// What single cycles would give for left. They needn't run the whole rounds, which change nothing.
fn plain_state_after(sample: IdleLoop, duration: Duration) -> State {
  var plain = lockstep.Link.new(sample.setup)
  round = sample.measure_round(edit plain)
  cycles = (duration - plain.time).micros()
  _ = plain.advance(cycles % round * 1us)
  State { ..plain.state(:left), cycle: plain.state(:left).cycle + cycles / round * round }
}

test "any idle loop gets through a year, to just where single cycles would" (seed: u64) {
  var rng = random.new(seed)
  for _ in 0..3 {
    (sample, duration) = (any_idle_loop(edit rng), 365 * 24h + rng.below(1_000_000) * 1us)
    expect cablelink.run(sample.setup, duration).left == plain_state_after(sample, duration)
  }
}

// Next, what disturbs a loop that is already being skipped.

test "a write ends a polling loop or a retry whose turns were being skipped" {
  use_port = each("status", "send")
  setup = megahertz_pair("top: {use_port}\nload 0x200\ncompare 0\njump_zero top", "")
  var link = Link.new(unplugged(setup))
  _ = link.advance(9h)
  link.write(:left, 0x200, [1])
  _ = link.advance(1h)
  expect link.state(:left).cycle == (9h).micros() + 9 and link.state(:left).activity == :halted
}

test "a write, a reset or the cable's return is seen by a loop that's known to be idle" {
  // It comes round after 256 turns, once it has counted 0x200 down to 0.
  var setup = unplugged(drifting_pair("""
           set 40
           store 0x200
    top:   load 0x202
           add 1
           store 0x202
           {each("status", "send\nwait")}
           load 0x200
           compare 0
           jump_zero top
           add 255
           store 0x200
           jump top
    """))
  setup.cycles_per_pulse = 3
  var link = Link.new(setup), plain = lockstep.Link.new(setup)
  expect link.advance(20ms) == plain.advance(20ms)
  match each("write", "reset", "plug in") {
    "write" => {
      link.write(:left, 0x200, [200])
      plain.write(:left, 0x200, [200])
    }
    "reset" => {
      link.reset(:left)
      plain.reset(:left)
    }
    else => {
      link.plug_in()
      plain.plug_in()
    }
  }

  expect link.advance(20ms) == plain.advance(20ms)
  expect link.state(:left) == plain.state(:left)
}

// This goes wrong if a watch that starts again keeps its `distant` snapshot.
test "a reset in a long round leaves nothing of the old round to compare with" {
  source = "top: inc_x\ncount 30\ntick: repeat tick\nstatus\njump top"
  var link = Link.new(megahertz_pair(source))
  _ = link.advance(5s)
  link.reset(:left)
  _ = link.advance(1h)
  left = link.state(:left)
  expect (left.cycle, left.registers.pc) == (3_605_000_000, 3)
  expect (left.registers.x, left.registers.c) == (20_027, 29)
}

test "a copy of an idle link stays idle when the original is written to" {
  source = "top: load 0x200\nadd 1\nstore 0x200\nsend\njump top"
  var link = Link.new(unplugged(megahertz_pair(source)))
  _ = link.advance(1h)
  before = link.state(:left)
  expect (before.cycle, before.registers.pc, before.memory[0x200]) == (3_600_000_000, 0, 0)

  var saved = copy link
  link.write(:left, 4, [2])
  _ = link.advance(1s)
  _ = saved.advance(1s)
  (written, kept) = (link.state(:left), saved.state(:left))
  expect (written.cycle, written.registers.pc, written.memory[0x200]) == (3_601_000_001, 5, 10)
  expect (kept.cycle, kept.registers.pc, kept.memory[0x200]) == (3_601_000_001, 5, 133)
}

// Next, how many cycles are still run: before a loop is recognized, and in each later advance.

test "an idle retry is soon skipped, though the program retried for long before it" {
  // The first loop takes 25.4 million cycles.
  source = """
           set 128
           swap
    busy:  send
           set 0
    pause: count 0
    tick:  repeat tick
           add 255
           jump_nonzero pause
           swap
           add 255
           swap
           jump_nonzero busy
    idle:  send
           jump idle
    """
  var link = Link.new(unplugged(drifting_pair(source, "halt")))
  _ = link.advance(1h)
  expect cycles_run(link, :left) < 25_400_000 + 5_000_000
}

test "any idle loop is skipped within 5 million cycles, whatever came before it" (seed: u64) {
  set_time_limit(120s)
  var rng = random.new(seed)
  busy_turns = u8(rng.below(160))
  var link = Link.new(any_idle_loop(edit rng, busy_turns).setup)
  _ = link.advance(1h)
  expect cycles_run(link, :left) < Int(busy_turns) * longest_busy_turn + 5_000_000
}

fn play_frames(edit link: Link, frames: Int) -> List<Event> {
  var log = List<Event>()
  for _ in 0..frames { log.append(link.advance(16_667us)) }
  log
}

fn summary(state: State) -> (Int, u16, Mode, u8) {
  (state.cycle, state.registers.pc, state.port.mode, state.port.register)
}

test "ten minutes of frames with the cable out run only what's left over of a round" {
  var link = Link.new(unplugged(talkers()))
  expect play_frames(edit link, 36_000) == [:unplugged(0s)]
  expect summary(link.state(:left)) == (2_516_632_732, 4, :pulled, 12)
  expect summary(link.state(:right)) == (2_514_050_280, 0, :pulled, 75)

  // A round is 256 turns of 8 cycles. A frame is 34 rounds, and 274 cycles on the left or 203 on
  // the right.
  for side in Side.all { expect cycles_run(link, side) < 36_000 * 300 }
}

test "frames with the cable out still skip their rounds after a write and a reset" {
  var link = Link.new(unplugged(talkers()))
  expect play_frames(edit link, 18_000) == [:unplugged(0s)]
  link.write(:left, 1, [9])
  link.reset(:right)
  expect play_frames(edit link, 18_000) == []
  expect summary(link.state(:left)) == (2_516_632_732, 4, :pulled, 160)
  expect summary(link.state(:right)) == (2_514_050_280, 4, :pulled, 169)
  for side in Side.all { expect cycles_run(link, side) < 36_000 * 300 }
}

test "no advance has to find an idle loop again, if nothing has disturbed it" (seed: u64) {
  var rng = random.new(seed)
  for _ in 0..3 {
    sample = any_idle_loop(edit rng)
    var link = Link.new(sample.setup), plain = lockstep.Link.new(sample.setup)
    round = sample.measure_round(edit plain)
    _ = link.advance(1h)

    for _ in 0..10 {
      match rng.below(5) {
        0 => link.write(:left, 0x200, link.state(:left).memory[0x200..0x1000])
        1 => link.write(:right, 0x200, [u8(rng.below(256))])
        2 => link.reset(:right)
        else => {}
      }

      // It runs up to its port, and what's left over at the end. A poll also stops after the
      // scheduler's 4,000 quiet cycles.
      before = cycles_run(link, :left)
      _ = link.advance(rng.below(1_000_000) * 1us)
      expect cycles_run(link, :left) - before <= 2 * round / sample.turns + round + 4000
    }
  }
}

// Last, loops that may only look idle, against the plain scheduler and against single cycles.

// Each of these changes just one thing in a turn, so skipping its turns would be wrong.
const barely_changing: List<Text> = [
  "swap_xy\ninc_x\nswap_xy",
  "count 50\nagain: load 0x800\nadd 1\nstore 0x800\nrepeat again\nset 0",
  "load 0xfffe\ncompare 0\njump_nonzero out\ncall back\njump top\nback: ret",
]

test "a poll or a retry that changes just one thing in a turn isn't taken for idle" {
  use_port = each("status", "set 0\nsend")
  var sample = alone("top: {use_port}\n{each(barely_changing)}\njump top\nout:", 5ms)
  sample.setup.pulls = [Pull { at: 0s }]
  expect_same_as_plain(sample, warm_up: 5)
}

test "a poll isn't taken for idle if its hot loop changes one byte, on either page" {
  source = """
          set 1
          store {each(0x3fe, 0x401)}
    top:  point 0x3f0
          count 40
    next: load_x
          compare 0
          jump_zero same
          add 2
    same: store_x
          inc_x
          repeat next
          status
          jump top
    """
  expect_same_as_plain(alone(source, 10ms), warm_up: 5)
}

test "a poll that counts for millions of cycles, and then sends, loses no turn" {
  source = """
    top:  send
          wait
    poll: count 20
    tick: repeat tick
          status
          load 0x200
          add 1
          store 0x200
          jump_nonzero poll
          load 0x201
          add 1
          store 0x201
          jump_nonzero poll
          jump top
    """
  expect_same_as_plain(alone(source, 4s))
}

test "the schedulers agree on generated waits, whose inner loops are soon hot" (seed: u64) {
  var rng = random.new(seed)
  sample = any_waiting_case(edit rng)
  expect_same_as_plain(sample, warm_up: u16(rng.below(30)))
  expect_same_when_resumed(
    edit rng,
    sample,
    Limits { quiet: 300, long_quiet: 5 },
    reset_chance: 0.1,
  )
}

test "a poll that only pops its stack isn't taken for idle" {
  // The first `ret` pops the program's own two bytes, and the rest pop zeros.
  expect_same_as_plain(alone("status\nret\n{"bytes 0\n".repeat(0x1a1c)}jump 0", 500us))
}

test "a loop that only looks like the shortest poll isn't skipped as one" {
  expect_same_as_plain(alone("listen\ntop: status\ncompare {each(0..5)}\njump_zero top", 1ms))
}

test "a link matches single cycles in loops that are idle, or nearly" (seed: u64) {
  var rng = random.new(seed)
  for _ in 0..2 { play_both(edit rng, any_waiting_case(edit rng)) }
}
