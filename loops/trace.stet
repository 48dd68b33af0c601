// Works out what one turn of a loop does, as formulas of what the turn starts with. It follows both
// sides of each branch, through calls and short inner loops, and merges them where they meet.
//
// A path that uses the port, or that can't be followed, is left out. Turns that would take it are
// the interpreter's job. Places with different bases are assumed not to overlap each other or the
// code, which has to be checked each time the loop runs.

must not panic

import ./graph { Cell, Graph, Id, Operation, no, yes }
import ../hardware/cpu { Memory, Opcode, memory_size }

// An address, as an offset from 0 or from what a pointer held as the turn started.
pub type Base = fixed | x | y | sp
pub type Offset = Int where -memory_size <= it < memory_size
pub data Place { base: Base, offset: Offset }

// The first cells. `goes_on` is whether there's another turn, and cells of memory come after it.
pub const a_cell: Cell = 0
pub const b_cell: Cell = 1
pub const c_cell: Cell = 2
pub const zero_cell: Cell = 3
pub const carry_cell: Cell = 4
pub const goes_on_cell: Cell = 5
pub const first_memory_cell: Cell = 6

// Turns that meet `condition` take this many more cycles, or fewer if it's negative. `merge`
// tells apart two that are otherwise alike.
pub data Extra { condition: Id, cycles: Int, merge: u64 }
  where -longest_turn <= cycles <= longest_turn

// `parent` is the condition of the path that branched.
data Fork { parent: Id, condition: Id, is_taken: Bool }

// The turns that meet `condition` get to `pc` in this state. `values` has the cells that they've
// written, `code` the addresses that they've run, and `repeats` the turns of inner loops.
pub type Path {
  pc: u16,
  pub condition: Id = yes,
  pub x: Place = Place { base: :x, offset: 0 },
  pub y: Place = Place { base: :y, offset: 0 },
  pub values: Map<Cell, Id> = Map(),
  pub code: Set<u16> = Set(),
  pub cycles: Int = 0,
  pub most_cycles: Int = 0,
  pub extras: List<Extra> = [],
  returns: List<u16> = [],
  forks: List<Fork> = [],
  repeats: Size = 0,
} where 0 <= cycles <= most_cycles <= longest_turn and max(repeats, returns.size) <= most_cycles

// `places` has the address of each cell of memory.
pub data Turn { graph: Graph, places: List<Place>, path: Path }

// A longer turn is left to the interpreter. It's probably an outer loop.
const most_instructions = 300
pub const longest_turn = 3 * most_instructions

type Tracer {
  top: u16,
  bottom: u16,
  graph: Graph,
  places: List<Place> = [],
  waiting: List<Path> = [],
  finished: Path? = none,
  merges: u64 = 0,
}

// The loop starts at `top`, and the instruction at `bottom` jumps back there.
pub fn trace_turn(memory: Memory, top: u16, bottom: u16) -> Turn? {
  claim terminates

  var tracer = Tracer { top, bottom, graph: Graph.new(), waiting: [Path { pc: top }] }
  for _ in 0..most_instructions {
    // The path that's furthest behind goes first, so that the others wait for it where they meet.
    at = tracer.waiting.find_min_by(path => (path.repeats, -path.returns.size, path.pc)) else break
    path = tracer.waiting.remove(at)
    tracer.step(memory, path)
  }

  Turn { path: try tracer.finished, graph: tracer.graph, places: tracer.places }
}

fn Tracer.step(edit self, memory: Memory, take path: Path) {
  at = path.pc
  opcode = Opcode.all.get(memory[at]) else return
  size = 1 + opcode.operand_size
  if path.most_cycles + size > longest_turn { return }

  for offset in 0..size { path.code.add(at +% u16(offset)) }
  path.pc = at +% u16(size)
  path.most_cycles += size
  path.cycles += size

  address = u16(memory[at +% 1]) | (u16(memory[at +% 2]) << 8)
  (byte, fixed) = (@graph.constant(memory[at +% 1]), Place { base: :fixed, offset: address })
  (a, b) = (@value(path, a_cell), @value(path, b_cell))
  match opcode {
    :halt | :send | :listen | :stop | :status | :wait | :receive => return
    :nop => {}
    :set => path.values[a_cell] = byte
    :load | :load_x => {
      cell = @cell_at(if opcode == :load { fixed } else { path.x })
      path.values[a_cell] = @value(path, cell)
    }
    :store => path.values[@cell_at(fixed)] = a
    :store_x => path.values[@cell_at(path.x)] = a
    :point => path.x = fixed
    :inc_x => path.x.offset = (path.x.offset + 1) % memory_size
    :swap => (path.values[a_cell], path.values[b_cell]) = (b, a)
    :swap_xy => (path.x, path.y) = (path.y, path.x)
    :add => @calculate(edit path, :add, a, byte)
    :compare => {
      path.values[zero_cell] = @graph.apply(:equal, a, byte)
      path.values[carry_cell] = @graph.apply(:less, a, byte)
    }
    :add_b => @calculate(edit path, :add, a, b)
    :sub_b => @calculate(edit path, :subtract, a, b)
    :and_b => @calculate(edit path, :both, a, b)
    :or_b => @calculate(edit path, :either, a, b)
    :xor_b => @calculate(edit path, :differ, a, b)
    :shift_left => @calculate(edit path, :add, a, a)
    :shift_right => @calculate(edit path, :halve, a, no)
    :count => path.values[c_cell] = byte
    :repeat => {
      before = @value(path, c_cell)
      path.values[c_cell] = @graph.apply(:add, before, yes)
      path.repeats += 1
      goes_on = repeats_after(edit @graph, before)
      return @branch(path, at, goes_on, address)
    }
    :jump => return @branch(path, at, yes, address)
    :jump_zero | :jump_nonzero | :jump_carry => {
      flag = @value(path, if opcode == :jump_carry { carry_cell } else { zero_cell })
      condition = if opcode == :jump_nonzero { @graph.opposite(flag) } else { flag }
      return @branch(path, at, condition, address)
    }
    :call => {
      path.returns.push(path.pc)
      for offset, half in path.pc.le_bytes() {
        cell = @cell_at(Place { base: :sp, offset: offset - 2 * path.returns.size })
        path.values[cell] = @graph.constant(half)
      }

      path.pc = address
    }
    :ret => path.pc = path.returns.pop() else return
  }

  @go_on(path)
}

// Whether a `repeat` jumps, given `c`.
pub fn repeats_after(edit graph: Graph, count: Id) -> Id {
  one = graph.constant(1)
  is_last = graph.apply(:equal, count, one)
  graph.opposite(is_last)
}

fn Tracer.value(edit self, path: Path, cell: Cell) -> Id {
  path.values.get(cell) else @graph.entry(cell)
}

fn Tracer.cell_at(edit self, place: Place) -> Cell {
  at = @places.find(place) else @places.size
  if at == @places.size { @places.push(place) }
  first_memory_cell + at
}

fn Tracer.calculate(edit self, edit path: Path, operation: Operation, p: Id, q: Id) {
  answer = @graph.apply(operation, p, q)
  path.values[a_cell] = answer
  path.values[zero_cell] = @graph.apply(:equal, answer, no)
  path.values[carry_cell] = match operation {
    :add => @graph.apply(:less, answer, p)
    :subtract => @graph.apply(:less, p, q)
    :halve => {
      doubled = @graph.apply(:add, answer, answer)
      @graph.apply(:less, doubled, p)
    }
    else => no
  }
}

fn Tracer.branch(edit self, take path: Path, at: u16, condition: Id, target: u16) {
  if at == @bottom and target == @top and path.returns.is_empty() {
    return @finish(path, condition)
  }

  if @graph.value_of(condition) is some(known) {
    if known != 0 { path.pc = target }
    return @go_on(path)
  }

  for is_taken in [true, false] {
    var side = copy path
    outcome = if is_taken { condition } else { @graph.opposite(condition) }
    side.condition = @graph.apply(:both, path.condition, outcome)
    side.forks.push(Fork { parent: path.condition, condition, is_taken })
    if is_taken { side.pc = target }
    @go_on(side)
  }
}

fn Tracer.go_on(edit self, take path: Path) {
  if path.pc == @top and path.returns.is_empty() { return @finish(path, yes) }

  if @waiting.find_where(other => other.pc == path.pc and other.can_merge(path)) is some(at) {
    other = @waiting.remove(at)
    merged = @merge(other, path)
    @waiting.push(merged)
  } else {
    @waiting.push(path)
  }
}

// Every turn must move the pointers alike, or addresses couldn't be known in advance.
fn Tracer.finish(edit self, take path: Path, goes_on: Id) {
  if path.x.base is not :x | :fixed or path.y.base is not :y | :fixed { return }

  path.values[goes_on_cell] = goes_on
  path.repeats = 0
  @finished = if @finished.take() is some(first) {
    if first.can_merge(path) { @merge(first, path) } else { first }
  } else {
    path
  }
}

fn Path.can_merge(self, other: Path) -> Bool {
  (@x, @y, @repeats) == (other.x, other.y, other.repeats) and @returns == other.returns
}

fn Tracer.merge(edit self, take path: Path, other: Path) -> Path {
  // Two sides of one branch are told apart by its condition alone, which depends on less.
  var is_other = other.condition
  if (path.forks.pop(), other.forks.last()) is (some(fork), some(other_fork))
      and other_fork == (Fork { ..fork, is_taken: not fork.is_taken }) {
    is_other = if other_fork.is_taken { fork.condition } else { @graph.opposite(fork.condition) }
    path.condition = fork.parent
  } else {
    path.forks.clear()
    path.condition = @graph.apply(:either, path.condition, other.condition)
  }

  for cell in Set.of(path.values.keys() + other.values.keys()) {
    (own, others) = (@value(path, cell), @value(other, cell))
    path.values[cell] = @graph.apply(:choose, others, own, is_other)
  }

  // Each extra's condition includes the whole path so far, so it counts only turns that went by it.
  for extra in other.extras { path.extras.push_unique(extra) }
  if other.cycles != path.cycles {
    @merges = @merges +% 1
    cycles = other.cycles - path.cycles
    path.extras.push(Extra { condition: other.condition, cycles, merge: @merges })
  }

  path.most_cycles = max(path.most_cycles, other.most_cycles)
  path.code.add_all(other.code)
  path
}
