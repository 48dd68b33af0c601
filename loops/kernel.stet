// Runs many turns of a loop side by side, and leaves the processor just as the interpreter would.

must not panic

import cpu/simd512
import ./columns {
  Column, Slot, Turns, calculate, count_true, delay, first_false, most_turns, recur,
}
import ./columns { look_up, running_sum, running_xor }
import ./graph { Cell, yes }
import ./plan { BadPlan, Planner, Step, Stream, holds_a_byte, stride_of }
import ./trace { Base, Offset, Place, Turn, longest_turn, repeats_after, trace_turn }
import ./trace { a_cell, b_cell, c_cell, carry_cell, first_memory_cell, goes_on_cell, zero_cell }
import ../hardware/cpu { Cpu, Memory, Registers, max_cycles, memory_size }

type Address = Int where -memory_size <= it <= memory_size

// The address of each Base.
type Bases = [Address; 4]

// The addresses that the first turn uses, as offsets from a base.
data Span { base: Base, from: Address, until: Address, stride: u16 = 0, is_written: Bool }

// A cell ends with the last turn's `value`, of the turns in `is_written` if there's such a column.
data Result { cell: Cell, value: Slot, is_written: Slot? = none }

data Code { at: u16, bytes: List<u8> } where at + bytes.size <= memory_size

type TurnCycles = Int where -longest_turn <= it <= longest_turn

// What the turns leave behind. `results` are for cells that stay put, and `stores` for those that
// move, in the order to write them.
data Outputs { results: List<Result> = [], stores: List<(Slot, Stream)> = [] }

// What stops the turns. A counted loop ends only when its `repeat` has run `c` down. `goes_on` is
// the column of turns that aren't the last, and `is_followed` of those that keep to the traced
// paths. Each is none if it needn't be computed.
data Ending { is_counted: Bool, goes_on: Slot?, is_followed: Slot? }

// A turn takes `usual` cycles, and each of the `extras` whose column is true for it.
data Cycles { usual: TurnCycles, most: TurnCycles, extras: List<(Slot, TurnCycles)> }

// `after` is where the loop comes out, and `x` and `y` are where a turn leaves the pointers.
pub type Kernel {
  after: u16,
  code: List<Code>,
  x: Place,
  y: Place,
  moving_spans: List<Span>,
  fixed_spans: List<Span>,
  streams: List<Stream>,
  turn_cost: u16,
  steps: List<Step>,
  columns: List<Column>,
  outputs: Outputs,
  ending: Ending,
  cycles: Cycles,
}
  claim @cycles.most > 0
  claim every step in @steps { step.fits(@columns.size, @streams.size) }
  claim every outcome in @outputs.results { outcome.fits(@columns.size, @streams.size) }
  claim every (slot, _) in @outputs.stores { slot < @columns.size }
  claim every (slot, _) in @cycles.extras { slot < @columns.size }
  claim fits(@ending.is_followed, @columns.size) and fits(@ending.goes_on, @columns.size)

fn Result.fits(self, columns: Size, streams: Size) -> Bool {
  holds_a_byte(@cell, streams) and @value < columns and fits(@is_written, columns)
}

fn fits(slot: Slot?, columns: Size) -> Bool {
  if slot is some(at) { at < columns } else { true }
}

// The loop starts at `top`, and the instruction at `bottom` jumps back there. It's none if the loop
// isn't of a kind that can run side by side.
pub fn Kernel.new(memory: Memory, top: u16, bottom: u16) -> Kernel? {
  claim terminates

  turn = try trace_turn(memory, top, bottom)
  code = code_at(memory, turn.path.code.keys().sorted())
  spans = spans_of(turn)
  if writes_own_code(turn, spans) { return none }

  var planner = try Planner.new(turn)
  outputs = plan_outputs(edit planner, turn.path)
  ending = plan_ending(edit planner, turn.path)
  cycles = plan_cycles(edit planner, turn.path)
  if not is_sound(planner, outputs, ending, cycles) { fail BadPlan {} }

  Kernel {
    after: bottom +% 3,
    x: turn.path.x,
    y: turn.path.y,
    moving_spans: spans.filter(span => span.base != :fixed),
    fixed_spans: spans.filter(span => span.base == :fixed) + code.map(piece => piece.span()),
    code,
    streams: planner.streams,
    turn_cost: cost_per_turn(planner.steps),
    steps: planner.steps,
    columns: planner.columns,
    outputs,
    ending,
    cycles,
  }
}

fn code_at(memory: Memory, addresses: [u16]) -> List<Code> {
  var code = List<Code>()
  for at in addresses {
    if edit code.last() is some(last) and last.at + last.bytes.size == at {
      last.bytes.push(memory[at])
    } else {
      code.push(Code { at, bytes: [memory[at]] })
    }
  }

  code
}

fn Code.span(self) -> Span {
  Span { base: :fixed, from: @at, until: @at + @bytes.size, is_written: false }
}

// Each pointer gets one span, and each fixed address its own.
fn spans_of(turn: Turn) -> List<Span> {
  var spans = List<Span>()
  for at, place in turn.places {
    (base, from, until) = (place.base, place.offset, place.offset + 1)
    is_written = turn.path.values.has(first_memory_cell + at)
    if edit spans.first_where(span => span.base == base and base != :fixed) is some(span) {
      (span.from, span.until) = (min(span.from, from), max(span.until, until))
      span.is_written = span.is_written or is_written
    } else {
      spans.push(Span { base, from, until, stride: stride_of(turn, base), is_written })
    }
  }

  spans
}

// A write through a pointer can't be judged until the loop runs, in `turns_apart`.
fn writes_own_code(turn: Turn, spans: [Span]) -> Bool {
  spans.any(
    span => span.base == :fixed and span.is_written and turn.path.code.has(u16.wrap(span.from))
  )
}

fn plan_outputs(edit planner: Planner, path: trace.Path) -> Outputs {
  var outputs = Outputs {}
  for cell, id in path.values {
    if cell == goes_on_cell or planner.node(id) == :entry(cell) { continue }

    if planner.streams.get(cell - first_memory_cell) is some(stream) and stream.stride > 0 {
      outputs.stores.push((planner.column_for(id), stream))
    } else if planner.overwrite_of(cell) is some((condition, written)) {
      (value, is_written) = (planner.column_for(written), planner.column_for(condition))
      outputs.results.push(Result { cell, value, is_written })
    } else {
      outputs.results.push(Result { cell, value: planner.column_for(id) })
    }
  }

  // A later turn reaches an address by a lower offset, and has to win.
  outputs.stores.sort_by(((_, stream)) => -stream.place.offset)
  outputs
}

fn plan_ending(edit planner: Planner, path: trace.Path) -> Ending {
  count = planner.graph.entry(c_cell)
  goes_on = path.values.get(goes_on_cell) else fail BadPlan {}
  is_counted = goes_on == repeats_after(edit planner.graph, count)
    and path.values.get(c_cell) == planner.graph.apply(:add, count, yes)

  Ending {
    is_counted,
    goes_on: if is_counted or goes_on == yes { none } else { planner.column_for(goes_on) },
    is_followed: if path.condition == yes { none } else { planner.column_for(path.condition) },
  }
}

fn plan_cycles(edit planner: Planner, path: trace.Path) -> Cycles {
  extras = path.extras.map(extra => (planner.column_for(extra.condition), TurnCycles(extra.cycles)))
  Cycles { usual: path.cycles, most: path.most_cycles, extras }
}

// Whether a turn takes some time, and the plan uses only columns and streams that are there.
fn is_sound(planner: Planner, outputs: Outputs, ending: Ending, cycles: Cycles) -> Bool {
  (columns, streams) = (planner.columns.size, planner.streams.size)
  cycles.most > 0
    and planner.steps.all(step => step.fits(columns, streams))
    and outputs.results.all(outcome => outcome.fits(columns, streams))
    and outputs.stores.all(((slot, _)) => slot < columns)
    and cycles.extras.all(((slot, _)) => slot < columns)
    and fits(ending.is_followed, columns)
    and fits(ending.goes_on, columns)
}

// Whether the program still has the code that this was made from.
pub inline fn Kernel.matches(self, memory: Memory) -> Bool {
  @code.all(piece => memory[piece.at..piece.at + piece.bytes.size] == piece.bytes)
}

// About how many cycles the interpreter would run in the time that the steps take for each turn.
// A cost that's too large to count is far too large to pay.
fn cost_per_turn(steps: [Step]) -> u16 {
  var total: u16 = 0
  for step in steps {
    cost = match step {
      :look_up(_, _) => 3
      :recur(calculations, _) => 2 * calculations.size
      else => 0
    }

    total = u16.of(total + cost) else u16.max_value()
  }

  total
}

// The same, for a call that finds nothing to do and for each of the steps.
const call_cost = 40
const step_cost = 6

// Runs whole turns that end by the cycle `end`, which may be none. The processor is at the loop's
// top. It returns about how many cycles the interpreter would have run in the time.
pub simd fn Kernel.run(edit self, edit cpu: Cpu, end: Int) -> ignorable Int {
  proved require 0 <= end <= max_cycles

  claim terminates
  claim old cpu.cycle <= cpu.cycle <= max(old cpu.cycle, end) and cpu.activity == old cpu.activity
  claim 0 <= result <= 1 << 60

  simd512.enable()
  bases = bases_of(cpu.registers)
  most = @turns_to_try(cpu.registers, bases, end - cpu.cycle)
  if most <= 0 { return call_cost }

  cost = call_cost + step_cost * @steps.size + most * @turn_cost
  @run_steps(cpu.registers, cpu.memory.value, bases, Turns(most))
  (turns, has_ended) = @turns_that_count(Turns(most), cpu.registers)

  // A wrong plan mustn't be able to stop the clock, turn it back or take it past the end.
  spent = @cycles_in(turns)
  if turns == 0 or not 0 < spent <= end - cpu.cycle { return cost }

  @write_back(edit cpu, bases, turns, has_ended)
  cpu.skip(spent)
  cost
}

// The stages of `run` are all inline, so that they're built with its vector instructions.

inline fn bases_of(r: Registers) -> Bases {
  // A call's two bytes are under `sp`, so an empty stack is at the top and not at 0.
  [0, Address(r.x), Address(r.y), if r.sp == 0 { memory_size } else { Int(r.sp) }]
}

// The turns that a `repeat` has left.
inline fn count_of(r: Registers) -> Int { Int(r.c -% 1) + 1 }

// How many turns can run side by side in `cycles_left`, however they branch. None can if it's not
// above 0.
inline fn Kernel.turns_to_try(self, r: Registers, bases: Bases, cycles_left: Int) -> Int {
  claim result <= most_turns

  // A loop that points x or y at a fixed place must find it there, or the first turn is different.
  if (@x.base == :fixed and r.x != @x.offset) or (@y.base == :fixed and r.y != @y.offset) {
    return 0
  }

  most = @turns_apart(bases, if @ending.is_counted { count_of(r) } else { most_turns })
  if cycles_left < most * @cycles.most { cycles_left / @cycles.most } else { most }
}

// Fills the columns for that many turns. It changes nothing in the processor.
inline fn Kernel.run_steps(edit self, r: Registers, memory: Memory, bases: Bases, turns: Turns) {
  edit columns = @columns[..]
  for step in @steps {
    match step {
      :spread(out, cell) => columns[out] = [value_in(r, memory, bases, @streams, cell); most_turns]
      :start(out, cell) => columns[out][0] = value_in(r, memory, bases, @streams, cell)
      :load(out, stream) =>
        load(edit columns[out], memory, address_of(stream.place, bases), stream.stride, turns)
      :calculate(calculation) => calculate(edit columns, calculation)
      :delay(carry) => delay(edit columns, carry)
      :running_sum(carry) => running_sum(edit columns, carry, turns)
      :running_xor(carry) => running_xor(edit columns, carry, turns)
      :look_up(carry, answers) => look_up(edit columns, carry, answers.value, turns)
      :recur(steps, carries) => recur(edit columns, steps, carries, turns)
    }
  }
}

// How many of the turns that were tried really happen, and whether the loop ends with them. They
// stop before one that leaves the traced paths, or after the loop's last.
inline fn Kernel.turns_that_count(self, tried: Turns, r: Registers) -> (Turns, Bool) {
  var turns = tried
  if @ending.is_followed is some(slot) { turns = min(turns, first_false(@columns[slot])) }
  if @ending.goes_on is some(slot) {
    last = first_false(@columns[slot])
    if last < turns { return (last + 1, true) }
  }

  (turns, @ending.is_counted and turns == count_of(r))
}

inline fn Kernel.cycles_in(self, turns: Turns) -> Int {
  var total = turns * @cycles.usual
  for (slot, cycles) in @cycles.extras {
    total = total +% cycles * count_true(@columns[slot], turns)
  }

  total
}

// Leaves memory and the registers as they are after that many turns.
inline fn Kernel.write_back(self, edit cpu: Cpu, bases: Bases, turns: Turns, has_ended: Bool) {
  proved require turns > 0

  for (slot, stream) in @outputs.stores {
    store(@columns[slot], edit cpu, address_of(stream.place, bases), stream.stride, turns)
  }

  var r = cpu.registers
  for outcome in @outputs.results {
    var last = turns - 1
    if outcome.is_written is some(slot) {
      last = @columns[slot][..turns].find_last(0xff) else continue
    }

    (cell, value) = (outcome.cell, @columns[outcome.value][last])
    match cell {
      trace.a_cell => r.a = value
      trace.b_cell => r.b = value
      trace.c_cell => r.c = value
      trace.zero_cell => r.is_zero = value != 0
      trace.carry_cell => r.has_carry = value != 0
      else => cpu.store(address_of(@streams[cell - first_memory_cell].place, bases), value)
    }
  }

  if @x.base == :x { r.x = u16.wrap(r.x + turns * @x.offset) }
  if @y.base == :y { r.y = u16.wrap(r.y + turns * @y.offset) }
  if has_ended { r.pc = @after }
  cpu.registers = r
}

inline fn address_of(place: Place, bases: Bases) -> u16 {
  u16.wrap(bases[Int(place.base)] + place.offset)
}

// How many turns can run, up to `most`, before a span wraps around memory or meets another that it
// mustn't. Two that are only read may overlap.
inline fn Kernel.turns_apart(self, bases: Bases, most: Int) -> Int {
  proved require 0 < most <= most_turns

  claim 0 <= result <= most

  var turns = most
  for at, span in @moving_spans {
    (from, until) = (bases[Int(span.base)] + span.from, bases[Int(span.base)] + span.until)
    if from < 0 { return 0 }

    var ceiling = memory_size
    for other in @fixed_spans {
      if (span.is_written | other.is_written) & (other.until > from) {
        ceiling = min(ceiling, other.from)
      }
    }

    for other_at, other in @moving_spans {
      base = bases[Int(other.base)]
      if (other_at != at) & (span.is_written | other.is_written) & (base + other.until > from) {
        ceiling = min(ceiling, base + other.from)
      }
    }

    if until > ceiling { return 0 }
    if until + (turns - 1) * span.stride > ceiling { turns = (ceiling - until) / span.stride + 1 }
  }

  turns
}

inline fn value_in(
  r: Registers,
  memory: Memory,
  bases: Bases,
  streams: [Stream],
  cell: Cell,
) -> u8 {
  proved require holds_a_byte(cell, streams.size)

  match cell {
    trace.a_cell => r.a
    trace.b_cell => r.b
    trace.c_cell => r.c
    trace.zero_cell => if r.is_zero { 0xff } else { 0 }
    trace.carry_cell => if r.has_carry { 0xff } else { 0 }
    else => memory[address_of(streams[cell - first_memory_cell].place, bases)]
  }
}

inline fn load(edit column: Column, memory: Memory, from: u16, stride: u16, turns: Turns) {
  if stride == 1 and from <= memory_size - most_turns {
    column.copy_from(memory[from..Int(from) + most_turns])
  } else {
    for turn in 0..turns { column[turn] = memory[from +% u16(turn) *% stride] }
  }
}

inline fn store(column: Column, edit cpu: Cpu, from: u16, stride: u16, turns: Turns) {
  proved require turns > 0

  if stride == 1 and from <= memory_size - turns {
    cpu.store_all(from, column[..turns])
  } else {
    for turn in 0..turns { cpu.store(from +% u16(turn) *% stride, column[turn]) }
  }
}
