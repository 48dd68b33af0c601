import ../assembler { assemble }
import ../hardware/cpu { Cpu }

// The loop starts at 0, and ends with the last instruction before any `end`.
fn turn_of(body: Str, end: Str = "") -> Turn? {
  bottom = u16(assemble("{body}\n{end}").size - assemble(end).size - 3)
  trace_turn(Cpu.new(assemble("{body}\n{end}")).memory.value, 0, bottom)
}

fn Turn.evaluate(self, id: Id, a: u8) -> u8 {
  match @graph.nodes[id] {
    :constant(value) => value
    :entry(cell) => if cell == a_cell { a } else { 0 }
    :formula(f) => f.operation.of(@evaluate(f.p, a), @evaluate(f.q, a), @evaluate(f.r, a))
  }
}

// What a turn leaves in `a`, and the cycles that it takes.
fn Turn.outcome(self, a: u8) -> (u8, Int) {
  extra =
    @path.extras.sum(extra => if @evaluate(extra.condition, a) != 0 { extra.cycles } else { 0 })
  (@evaluate(@path.values[a_cell], a), @path.cycles + extra)
}

test "a copying loop moves both pointers by one" {
  turn = turn_of("load_x\ninc_x\nswap_xy\nstore_x\ninc_x\nswap_xy\nrepeat 0") else panic("no turn")
  expect (turn.path.x, turn.path.y)
    == (Place { base: :x, offset: 1 }, Place { base: :y, offset: 1 })
  expect turn.places == [Place { base: :x, offset: 0 }, Place { base: :y, offset: 0 }]
  expect turn.path.cycles == 9
}

test "both sides of a branch are merged, through a call" {
  turn = turn_of("shift_left\njump_carry on\ncall bump\non: repeat 0", "bump: add 7\nret")
    else panic("no turn")
  expect turn.path.condition == yes
  expect turn.outcome(0x81) == (2, 7) and turn.outcome(1) == (9, 13)
}

test "a short inner loop is unrolled" {
  turn = turn_of("count 3\nbit: shift_left\njump_carry on\nadd 1\non: repeat bit\njump 0")
    else panic("no turn")
  expect turn.outcome(0xa0) == (2, 28)
}

test "a path that uses the port is left out" {
  turn = turn_of("add 1\njump_nonzero on\nsend\non: repeat 0") else panic("no turn")
  expect turn.evaluate(turn.path.condition, 255) == 0 and turn.evaluate(turn.path.condition, 3) != 0
  expect turn_of("status\nrepeat 0") is none
}

test "an outer loop is too long" {
  expect turn_of("count 200\ninner: nop\nrepeat inner\njump 0") is none
}
