import random
import ../assembler { assemble }
import ../tests/any_loop { Loop, any_loop, with_data }
import ../tests/comparisons { compare_kernel_with_plain }

test "a kernel leaves the processor as the plain one does" (seed: u64) {
  var rng = random.new(seed)
  for _ in 0..10 {
    sample = any_loop(edit rng)
    expect compare_kernel_with_plain(
      sample,
      if rng.chance(0.2) { rng.below(500) } else { 1 << 20 },
    ) succeeds
  }
}

// A loop of 200 turns at 0x10, with `x` at 0x400 and `y` at 0x600.
fn loop_of(body: Str, helper: Str = "") -> Loop {
  start = "{"nop\n".repeat(0x10)}top: {body}\nbottom: repeat top"
  bottom = (assemble("{start}\nhelper:") catch e { panic("{e}") }).size - 3
  var rng = random.new(1)
  Loop {
    program: with_data(edit rng, "{start}\nhalt\nhelper: {helper}\nret"),
    registers: Registers { pc: 0x10, c: 200, x: 0x400, y: 0x600 },
    bottom: u16(bottom),
  }
}

test "a kernel matches the plain processor on shapes that are seldom generated" {
  (body, helper) = each(
    // A flag that decides whether it's overwritten itself.
    ("load_x\ninc_x\njump_carry on\ncompare 9\non:", ""),
    // Two branches that cost the same under the same condition, on either side of a third.
    (
      "load_x\ninc_x\nshift_left\njump_zero c\njump_carry a\nnop\na: jump_carry b\nnop\nb: nop\nc:",
      "",
    ),
    // Two calls that are inside the same subroutine at once.
    (
      "load_x\ninc_x\nshift_left\njump_carry a\ncall helper\nadd 5\njump b\na: call helper\nb: store_x",
      "repeat on\non:",
    ),
  )
  expect compare_kernel_with_plain(loop_of(body, helper)) > 0
}

test "a first turn whose pointer isn't yet where the loop leaves it is interpreted" {
  body = each("load_x\npoint 0x500", "swap_xy\nload_x\npoint 0x500\nswap_xy")
  expect compare_kernel_with_plain(loop_of("{body}\nadd_b\nswap")) == 0
}

test "a loop whose stack wraps around to where a pointer is stays interpreted" {
  var sample = loop_of("call helper\nload_x")
  (sample.registers.sp, sample.registers.x) = (1, 0xffff)
  expect compare_kernel_with_plain(sample) == 0
}

test "a loop that uses more bytes in a turn than can be planned stays interpreted" {
  stores = List.filled_by(59, at => "store {0x700 + at}")
  expect compare_kernel_with_plain(loop_of(stores[1..].join("\n"))) > 0
  expect compare_kernel_with_plain(loop_of(stores.join("\n"))) == 0
}

// How many turns a kernel does of a loop of 200, with `x` at 0x1000.
fn turns_run(body: Str, y: u16) -> Int {
  program = assemble("{body}\nrepeat 0") catch e { panic("{e}") }
  var cpu = Cpu.new(program)
  (cpu.registers.c, cpu.registers.x, cpu.registers.y) = (200, 0x1000, y)
  var kernel = Kernel.new(cpu.memory.value, 0, u16(program.size - 3)) else return 0
  kernel.run(edit cpu, 1 << 20)
  200 - cpu.registers.c
}

test "a copy runs whole, or up to where it would read its own output, wrap or hit its code" {
  move = "load_x\ninc_x\nswap_xy\nstore_x\ninc_x\nswap_xy"
  expect turns_run(move, 0x2000) == 200
  expect turns_run(move, 0x1010) == 16
  expect turns_run(move, 0xfff0) == 16
  expect turns_run(move, 4) == 0
}

test "the longest chain of formulas that a turn can hold is planned" {
  expect turns_run("load_x\ninc_x\n{"shift_right\nadd 3\n".repeat(148)}store 0x3000", 0) == 200
  links = List.filled_by(97, at => "add 77\njump_carry on{at}\nshift_right\non{at}:")
  expect turns_run("load_x\ninc_x\n{links.join("\n")}\nstore 0x3000", 0) == 200
}

test "a loop that writes to its own code isn't run" {
  expect turns_run("add 1\nstore 1", 0) == 0 and turns_run("add 1\nstore 8", 0) == 200
}

// The steps that go from turn to turn, in a loop over the bytes at `x`.
fn carried_by(body: Str) -> List<Str> {
  program = assemble("load_x\ninc_x\n{body}\nrepeat 0") catch e { panic("{e}") }
  kernel = Kernel.new(Cpu.new(program).memory.value, 0, u16(program.size - 3)) else panic("none")
  kernel.steps.filter_map(step => match step {
    :running_sum(_) => "sum"
    :running_xor(_) => "xor"
    :look_up(_, _) => "table"
    :recur(_, _) => "one by one"
    else => none
  })
}

test "each kind of running value gets its quickest step" {
  expect carried_by("add_b\nswap") == ["sum"]
  expect carried_by("shift_left\njump_carry on\nstore 0x100\non:") == []
  expect carried_by("xor_b\nswap") == ["xor"]
  expect carried_by("shift_left\njump_carry on\nload 0x100\nadd 1\nstore 0x100\non:") == ["sum"]
  expect carried_by("add_b\njump_carry on\nadd 255\non: swap") == ["table"]
  expect carried_by("add_b\nswap\nload 0x100\nadd_b\nstore 0x100") == ["sum", "sum"]
  expect carried_by("add_b\nswap\nload 0x100\nxor_b\nstore 0x100\nswap") == ["one by one"]
}
