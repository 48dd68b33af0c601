// Long waits in idle loops, through the calls that a user has. A loop that isn't skipped takes a
// test past its limit of steps.

import cablelink { Event, Handheld, Link, Pull, Setup, State, Swap }
import random
import ./any_wait { IdleLoop, any_idle_loop }
import ./lockstep
import ./setups { drifting_pair, megahertz_pair, unplugged }
import ../assembler { assemble }

// Whether the entries are a byte's eight pulses, from the cycle `first`, and then its swap.
fn is_one_swap(entries: [Event], first: Int, swap: Swap) -> Bool {
  cycles = entries.filter_map(entry => if entry is :pulse(pulse) { pulse.cycle } else { none })
  cycles == List.filled_by(8, at => first + 512 * at) and entries[8..] == [:swapped(swap)]
}

const two_calls = """
         call offer
         call sleep
         jump_nonzero retry
         halt
  offer: set 5
         send
         ret
  sleep: wait
         ret
  """

test "a retry that calls two subroutines is skipped" {
  outcome = cablelink.run(unplugged(drifting_pair("retry: {two_calls}")), 1h)
  left = outcome.left
  expect (left.activity, left.cycle, left.registers.pc) == (:running, 15_099_494_400, 0)
  expect (left.registers.a, left.port.mode, left.memory[0xfffe]) == (4, :pulled, 6)
  expect outcome.log == [:unplugged(0s)] and outcome.switches == 1
}

test "it gets through when the cable comes back" {
  setup =
    drifting_pair("retry: {two_calls}", "again: set 9\nlisten\nwait\njump_nonzero again\nhalt")
  outcome = cablelink.run(Setup { ..setup, pulls: [Pull { at: 0s, lasting: 1h }] }, 1h + 10ms)
  expect outcome.log[..2] == [:unplugged(0s), :plugged_in(1h)]
  expect is_one_swap(outcome.log[2..], 15_099_494_917, Swap { sender: :left, sent: 5, answer: 9 })
  expect (outcome.left.activity, outcome.left.cycle) == (:halted, 15_099_498_506)
  expect (outcome.right.activity, outcome.right.cycle) == (:halted, 15_084_004_101)
}

test "a poll that calls two subroutines is skipped, and sees a byte arrive" {
  var link = Link.new(drifting_pair("""
           listen
    poll:  call idle
           call check
           compare 2
           jump_zero poll
           halt
    check: status
    idle:  ret
    """))
  expect link.advance(1h) == []
  waiting = link.state(:left)
  expect (waiting.cycle, waiting.registers.pc, waiting.registers.sp) == (15_099_494_400, 14, 0xfffe)

  link.write(:right, 0, assemble("set 9\nsend\nwait\nhalt"))
  link.reset(:right)
  expect is_one_swap(link.advance(10ms), 15_084_000_514, Swap {
    sender: :right,
    sent: 9,
    answer: 0,
  })

  left = link.state(:left)
  expect (left.activity, left.cycle, left.port.register) == (:halted, 15_099_498_513, 9)
}

test "a poll that sets a flag and clears it is skipped" {
  source =
    "listen\npoll: set 1\nstore 0x200\nset 0\nstore 0x200\nstatus\ncompare 2\njump_zero poll\nhalt"
  left = cablelink.run(drifting_pair(source), 1h).left
  expect (left.cycle, left.registers.pc) == (15_099_494_401, 1)
  expect (left.port.mode, left.memory[0x200]) == (:listening, 0)
}

test "a retry that counts its tries loses none" {
  setup = unplugged(drifting_pair("retry: load 0x200\nadd 1\nstore 0x200\n{two_calls}"))
  left = cablelink.run(setup, 1s).left
  expect (left.cycle, left.registers.pc) == (4_194_306, 3)
  expect (left.registers.a, left.memory[0x200]) == (89, 89)
}

test "a poll is skipped though its delay routine was hot before it" {
  setup = drifting_pair("""
           set 30
    warm:  call delay
           add 255
           jump_nonzero warm
           listen
    poll:  call delay
           status
           compare 2
           jump_zero poll
           halt
    delay: count 0
    tick:  call idle
           repeat tick
    idle:  ret
    """)
  left = cablelink.run(setup, 24h).left
  expect (left.cycle, left.registers.pc, left.port.mode) == (362_387_865_602, 29, :listening)
  expect (left.registers.c, left.registers.sp) == (105, 0xfffc)
}

test "a write, a reset or the cable's return is seen by a loop that's known to be idle" {
  // It comes round after 256 turns, once it has counted 0x200 down to 0.
  var setup = unplugged(drifting_pair("""
           set 40
           store 0x200
    top:   load 0x202
           add 1
           store 0x202
           {each("status", "send\nwait")}
           load 0x200
           compare 0
           jump_zero top
           add 255
           store 0x200
           jump top
    """))
  setup.cycles_per_pulse = 3
  var link = Link.new(setup), plain = lockstep.Link.new(setup)
  expect link.advance(20ms) == plain.advance(20ms)
  match each("write", "reset", "plug in") {
    "write" => {
      link.write(:left, 0x200, [200])
      plain.write(:left, 0x200, [200])
    }
    "reset" => {
      link.reset(:left)
      plain.reset(:left)
    }
    else => {
      link.plug_in()
      plain.plug_in()
    }
  }

  expect link.advance(20ms) == plain.advance(20ms)
  expect link.state(:left) == plain.state(:left)
}

test "a loop that takes millions of cycles to come round is skipped too" {
  // A turn takes 100 cycles, and 65,536 of them bring `x` and 0x200 back.
  source = "top: inc_x\nload 0x200\nadd 1\nstore 0x200\ncount 28\ntick: repeat tick\nnop"
  var setup = unplugged(drifting_pair("{source}\n{each("status", "send")}\njump top"))
  setup.left.hertz = 1_000_000
  turns = 123_456_789_012
  left = cablelink.run(setup, turns * 100us).left
  expect (left.cycle, left.registers.pc) == (100 * turns, 0)
  expect (left.registers.x, left.memory[0x200]) == (u16.wrap(turns), u8.wrap(turns))
}

// What single cycles would give for left. They needn't run the whole rounds, which change nothing.
fn plain_state_after(sample: IdleLoop, duration: Duration) -> State {
  var plain = lockstep.Link.new(sample.setup)
  round = sample.measure_round(edit plain)
  cycles = (duration - plain.time).micros()
  _ = plain.advance(cycles % round * 1us)
  State { ..plain.state(:left), cycle: plain.state(:left).cycle + cycles / round * round }
}

test "any idle loop gets through a year, to just where single cycles would" (seed: u64) {
  var rng = random.new(seed)
  for _ in 0..3 {
    (sample, duration) = (any_idle_loop(edit rng), 365 * 24h + rng.below(1_000_000) * 1us)
    expect cablelink.run(sample.setup, duration).left == plain_state_after(sample, duration)
  }
}

// This goes wrong if a watch that starts again keeps its `distant` snapshot.
test "a reset in a long round leaves nothing of the old round to compare with" {
  source = "top: inc_x\ncount 30\ntick: repeat tick\nstatus\njump top"
  var link = Link.new(megahertz_pair(source))
  _ = link.advance(5s)
  link.reset(:left)
  _ = link.advance(1h)
  left = link.state(:left)
  expect (left.cycle, left.registers.pc) == (3_605_000_000, 3)
  expect (left.registers.x, left.registers.c) == (20_027, 29)
}

test "a copy of an idle link stays idle when the original is written to" {
  source = "top: load 0x200\nadd 1\nstore 0x200\nsend\njump top"
  var link = Link.new(unplugged(megahertz_pair(source)))
  _ = link.advance(1h)
  before = link.state(:left)
  expect (before.cycle, before.registers.pc, before.memory[0x200]) == (3_600_000_000, 0, 0)

  var saved = copy link
  link.write(:left, 4, [2])
  _ = link.advance(1s)
  _ = saved.advance(1s)
  (written, kept) = (link.state(:left), saved.state(:left))
  expect (written.cycle, written.registers.pc, written.memory[0x200]) == (3_601_000_001, 5, 10)
  expect (kept.cycle, kept.registers.pc, kept.memory[0x200]) == (3_601_000_001, 5, 133)
}
