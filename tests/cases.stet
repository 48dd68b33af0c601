// Makes up setups that use the cable heavily, and in every way that a program could.

import cablelink { Handheld, Hertz, Pull, Setup }
import random { Rng }
import ./any_loop { any_work, with_data }
import ./choices { one_of }
import ./setups { drifting_pair }
import ../assembler { assemble }
import ../hardware/cpu { Opcode }

pub data Case { setup: Setup, duration: Duration }

// Left runs `source`, and right halts at once.
pub fn alone(source: Str, duration: Duration) -> Case {
  Case { setup: Setup { ..drifting_pair(source), cycles_per_pulse: 16 }, duration }
}

// Clocks near 1 MHz often tie with each other and with the pulls, which are in microseconds.
pub fn any_case(edit rng: Rng) -> Case {
  span = one_of(edit rng, [30, 200, 600])
  pulls = List.filled_by(one_of(edit rng, [0, 0, 1, 3, 10]), _ => Pull {
    at: rng.below(span + 1) * 1us,
    lasting: if rng.chance(0.05) { none } else { rng.below(one_of(edit rng, [3, 30, 300])) * 1us },
  })

  setup = Setup {
    left: any_handheld(edit rng),
    right: any_handheld(edit rng),
    pulls,
    cycles_per_pulse: u32(one_of(edit rng, [1, 1, 2, 3, 7, 20])),
  }

  Case { setup, duration: span * 1us }
}

// One handheld gets only a few cycles, so that whole bytes and pulls fall between two of them, or
// after its last.
pub fn any_lopsided_case(edit rng: Rng) -> Case {
  var sample = any_case(edit rng)
  edit slow = if rng.chance(0.5) { sample.setup.left } else { sample.setup.right }
  slow.hertz = Hertz(rng.between(1, 30) * 1_000_000 / sample.duration.micros())
  sample
}

// A run that's long enough for loops to get hot, for a second core to pay and for a backlog to
// fill, at the limits that `run` uses.
pub fn any_long_case(edit rng: Rng) -> Case {
  span = one_of(edit rng, [40_000, 100_000, 250_000])
  pulls = List.filled_by(one_of(edit rng, [0, 1, 5, 40]), _ => Pull {
    at: rng.below(span + 1) * 1us,
    lasting: rng.below(one_of(edit rng, [3, 300, 3000, 30_000])) * 1us,
  })

  // A pair that's made to keep in step has its quiet spells together.
  (left_part, right_part) = match rng.below(4) {
    0 => (in_step("send"), in_step("listen"))
    1 => (in_step("listen"), in_step("send"))
    else => (any_exchanges(edit rng), any_exchanges(edit rng))
  }

  setup = Setup {
    left: any_worker(edit rng, left_part),
    right: any_worker(edit rng, right_part),
    pulls,
    cycles_per_pulse: u32(one_of(edit rng, [1, 3, 16, 100, 512, 512, 5000])),
  }

  Case { setup, duration: span * 1us }
}

// Swaps two bytes, with 26,000 cycles of interpreted work in between. That's enough for what comes
// next to be given two cores.
fn in_step(command: Str) -> Text {
  """
    first: {command}
    wait
    jump_nonzero first
    set 20
    spell: swap
    busy: receive
    nop
    repeat busy
    swap
    add 255
    jump_nonzero spell
    second: load 0x300
    {command}
    wait
    jump_nonzero second
    receive
    store 0x301
    store_x
    """
}

// Most of these talk and compute by turns.
fn any_worker(edit rng: Rng, talk: Str) -> Handheld {
  hertz =
    Hertz(one_of(edit rng, [4_194_304, 4_194_304, 4_190_000, 4_000_000, 1_048_576, 8_388_608]))
  if rng.chance(0.2) { return Handheld { ..any_handheld(edit rng), hertz } }
  if rng.chance(0.04) { return Handheld { program: any_flood(edit rng), hertz } }

  // Each talk rewrites its `point`, so that its notes go in a page of their own.
  source = """
    talk: load 0x1f1
    add 1
    store 0x1f1
    store page
    bytes {Int(Opcode.point)} 0
    page: bytes 0
    {talk}
    {any_work(edit rng)}
    jump talk
    """
  var program = with_data(edit rng, source)
  program[0x1f1] = 0x10
  Handheld { program, hertz }
}

// It starts transfers as fast as it can and never reads its port, so only a backlog stops it.
fn any_flood(edit rng: Rng) -> List<u8> {
  command = if rng.chance(0.5) { "send" } else { "listen" }
  assemble("top: add {rng.below(256)}\n{command}\njump top") catch e { panic("{e}") }
}

fn any_handheld(edit rng: Rng) -> Handheld {
  hertz = one_of(edit rng, [1_000_000, 1_000_000, 999_999, 1_010_000, 1_500_000, 3_000_001, 90_000])
  program = if rng.chance(0.15) { any_opcodes(edit rng) } else { any_dialog(edit rng) }
  Handheld { program, hertz: Hertz(hertz) }
}

// Most operands here are small too, so jumps and stores often land in the program itself.
fn any_opcodes(edit rng: Rng) -> List<u8> {
  var program: List<u8> = [2, u8(rng.below(256)), 9, 2, u8(rng.below(256))]
  for _ in 0..40 {
    opcode = u8(rng.between(1, 34))
    program.push(opcode)
    if opcode is 3..=5 | 20..=25 { program.extend([u8(rng.below(60)), 0]) }
  }

  program
}

// Something for a waiting loop to do, which may or may not leave the handheld as it was.
fn any_filler(edit rng: Rng, at: Int) -> Text {
  fillers: [Text; 12] = [
    "",
    "",
    "nop",
    "store 0x800",
    "swap",
    "swap_xy",
    "inc_x",
    "swap_xy\ninc_x\nswap_xy",
    "stop",
    "count 9\npause{at}: repeat pause{at}",
    "receive\nswap\nadd_b\nswap",
    "load 0x800\nadd 1\nstore 0x800",
  ]
  one_of(edit rng, fillers)
}

fn any_dialog(edit rng: Rng) -> List<u8> {
  var source = "point 0x1000\ntop:\n{any_exchanges(edit rng)}"
  if rng.chance(0.9) { source.add("jump top") }
  assemble(source) catch e { panic("{e}") }
}

// Everything that it reads is written down at `x`, so that a wrong answer can't be forgotten.
fn any_exchanges(edit rng: Rng) -> Text {
  note = "store_x\ninc_x"
  sends_often = rng.chance(0.5)
  var source = ""
  for at in 0..rng.between(1, 8) {
    command = if sends_often == rng.chance(0.85) { "send" } else { "listen" }
    start = "add {rng.below(256)}\n{command}"
    source.add(match rng.below(15) {
      0 | 1 => start
      2 | 3 => "{start}\nwait\n{note}\nreceive\n{note}"
      4 => "{start}\npoll{at}: status\n{note}\ncompare 2\njump_zero poll{at}"
      5 => "{start}\ncount {rng.between(1, 9)}\npeek{at}: receive\n{note}\nrepeat peek{at}"
      6 => "count {rng.between(1, 12)}\ndelay{at}: repeat delay{at}"
      7 => "status\n{note}"
      8 => "receive\n{note}"
      9 => "wait"
      10 => "stop"
      11 | 12 => "{start}\nidle{at}: {any_filler(edit rng, at)}\nstatus\ncompare 2\njump_zero idle{at}\n{note}"
      13 => "retry{at}: set {rng.below(256)}\n{command}\n{any_filler(edit rng, at)}\nwait\njump_nonzero retry{at}"
      else => "nop"
    })

    source.add("\n")
  }

  source
}
