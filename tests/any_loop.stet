// Makes up loops with branches, calls, inner loops and exits, whose pointers often collide with
// each other, the variables, the stack, the code and the end of memory.

import cablelink { Registers }
import random { Rng }
import ./choices { one_of }
import ../assembler { assemble }

// `registers.pc` is the loop's top, and the instruction at `bottom` jumps back there.
pub data Loop { program: List<u8>, registers: Registers, bottom: u16 }

pub fn any_loop(edit rng: Rng) -> Loop {
  body = "top:\n{any_body(edit rng, "b", 2)}\n{any_ending(edit rng)} top"
  rest =
    "out: point 0x500\nswap_xy\npoint 0x200\njump top\nhelper:\n{any_body(edit rng, "h", 0)}\nret"
  program = with_data(edit rng, "{body}\n{rest}")
  bottom = u16(assemble("{body}\nout:\nhelper:").size - 3)

  x = any_address(edit rng)
  registers = Registers {
    a: any_byte(edit rng),
    b: any_byte(edit rng),
    c: u8(rng.below(256)),
    x,
    y: if rng.chance(0.2) { x +% u16(rng.below(40)) -% 20 } else { any_address(edit rng) },
    sp: if rng.chance(0.8) { u16(rng.chance(0.1)) } else { any_address(edit rng) },
    is_zero: rng.chance(0.5),
    has_carry: rng.chance(0.5),
  }

  Loop { program, registers, bottom }
}

// Source that runs a made-up loop some number of times, and then carries on.
pub fn any_work(edit rng: Rng) -> Text {
  """
    set {rng.between(1, 120)}
    store 0x1f0
    round: point {any_address(edit rng)}
    swap_xy
    point {any_address(edit rng)}
    count {rng.below(256)}
    top: {any_body(edit rng, "b", 2)}
    {any_ending(edit rng)} top
    out: load 0x1f0
    add 255
    store 0x1f0
    jump_nonzero round
    jump rested
    helper: {any_body(edit rng, "h", 0)}
    ret
    rested:
    """
}

// Assembles a program, and fills the memory that its loops work on.
pub fn with_data(edit rng: Rng, source: Str) -> List<u8> {
  var program = assemble(source)
  while program.size < 0x800 { program.push(any_byte(edit rng)) }
  program
}

fn any_byte(edit rng: Rng) -> u8 {
  if rng.chance(0.1) { u8.wrap(rng.below(4) - 2) } else { u8(rng.below(256)) }
}

fn any_address(edit rng: Rng) -> u16 {
  u16.wrap(if rng.chance(0.85) { rng.between(0x200, 0x700) } else { rng.below(160) - 100 })
}

fn any_ending(edit rng: Rng) -> Text {
  counter = "load 0x300\nadd 255\nstore 0x300\njump_nonzero"
  one_of(edit rng, ["repeat", "repeat", "repeat", "jump", "jump_nonzero", counter])
}

// Its labels start with `name`, and its branches are nested up to `depth` deep.
fn any_body(edit rng: Rng, name: Str, depth: u8) -> Text {
  decreases depth

  var source = ""
  for at in 0..rng.between(1, 4 + 3 * Int(depth)) {
    label = "{name}_{at}"
    jump = one_of(edit rng, ["jump_carry", "jump_carry", "jump_zero", "jump_nonzero"])
    source.add(match if depth > 0 { rng.below(20) } else { 0 } {
      1..=3 => "{jump} {label}\n{any_body(edit rng, label, depth - 1)}\n{label}:"
      4 => {
        (first, second) =
          (any_body(edit rng, "{label}a", depth - 1), any_body(edit rng, "{label}b", 0))
        "{jump} {label}\n{first}\njump {label}z\n{label}: {second}\n{label}z:"
      }
      5 => "call helper"
      6 => one_of(edit rng, [
        "compare 1\njump_zero out",
        "jump_zero top",
        "{jump} {label}\nstatus\n{label}:",
      ])
      7 if rng.chance(0.3) =>
        "count 3\n{label}: {any_body(edit rng, label, depth - 1)}\nrepeat {label}"
      else => any_statement(edit rng)
    })

    source.add("\n")
  }

  source
}

fn any_statement(edit rng: Rng) -> Text {
  (byte, variable) = (any_byte(edit rng), 0x300 + rng.below(3))
  match rng.below(12) {
    0..=2 =>
      one_of(edit rng, ["add_b", "sub_b", "and_b", "or_b", "xor_b", "shift_left", "shift_right"])
    3 => one_of(edit rng, ["add {byte}", "compare {byte}", "set {byte}"])
    4 | 5 => one_of(edit rng, ["load_x", "load_x\ninc_x", "store_x", "store_x\ninc_x", "inc_x"])
    6 => "swap_xy\n{one_of(edit rng, ["load_x", "store_x"])}\ninc_x\nswap_xy"
    7 => "swap"
    8 => one_of(edit rng, ["load {variable}", "store {variable}"])
    9 => "load_x\n{one_of(edit rng, ["add_b", "xor_b", "swap\nsub_b"])}\nswap"
    10 => "load {variable}\n{one_of(edit rng, ["add {byte}", "add_b", "xor_b"])}\nstore {variable}"
    else => one_of(edit rng, [
      "nop",
      "nop",
      "nop",
      "swap_xy",
      "point 0x400",
      "swap_xy\npoint 0x480\nswap_xy",
      "store {byte}",
    ])
  }
}
