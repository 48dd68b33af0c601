// Turns a loop's formulas into steps on columns. Only what's used is computed, and only the
// formulas that feed themselves from turn to turn are left to go one turn at a time.
//
// A plan isn't proved to be right. So whatever it takes for granted is checked, and if that fails,
// the loop is left to the interpreter.

must not panic

import ./columns { Calculation, Carry, Column, Slot, Table, most_turns, tabulate }
import ./graph { Cell, Formula, Graph, Id, Node, Operation, no, yes }
import ./trace { Base, Place, Turn, first_memory_cell, goes_on_cell }

// A place, and how far it moves in each turn.
pub data Stream { place: Place, stride: u16 }

// `spread` gives every turn a cell's first value, and `start` gives it to just the first turn. In
// the running steps and `look_up`, the carry's `exit` is the input that takes each entry to the
// next.
pub type Step =
  | spread(Slot, Cell)
  | start(Slot, Cell)
  | load(Slot, Stream)
  | calculate(Calculation)
  | delay(Carry)
  | running_sum(Carry)
  | running_xor(Carry)
  | look_up(Carry, Box<Table>)
  | recur(List<Calculation>, List<Carry>)

// Whether a step uses only columns and streams that are there.
pub fn Step.fits(self, columns: Size, streams: Size) -> Bool {
  match self {
    :spread(out, cell) | :start(out, cell) => out < columns and holds_a_byte(cell, streams)
    :load(out, _) => out < columns
    :calculate(calculation) => calculation.fits(columns)
    :delay(carry) | :running_sum(carry) | :running_xor(carry) | :look_up(carry, _) =>
      carry.fits(columns)
    :recur(steps, carries) =>
      steps.all(step => step.fits(columns)) and carries.all(carry => carry.fits(columns))
  }
}

// Whether a cell is a register, a flag or one of the streams.
pub fn holds_a_byte(cell: Cell, streams: Size) -> Bool {
  cell != goes_on_cell and cell < first_memory_cell + streams
}

// Only a bug in the tracer or the planner causes this, so a test fails on it.
pub data BadPlan {}

// Sets of cells are the bits of a u64.
const most_cells = 64

// `feeders` has the node that each cell starts the next turn with, if the loop writes it. `inputs`
// has the cells that each node uses, and `sources` those that each cell comes to depend on in any
// number of turns.
pub type Planner {
  pub graph: Graph,
  pub readonly streams: List<Stream>,
  feeders: List<Id?>,
  inputs: List<u64> = [],
  sources: [u64; most_cells] = [0; most_cells],
  slots: Map<Id, Slot> = Map(),
  pub steps: List<Step> = [],
  pub columns: List<Column> = [],
} where feeders.size <= most_cells

// It's none if the loop has too many cells.
pub fn Planner.new(turn: Turn) -> Planner? {
  cell_count = first_memory_cell + turn.places.size
  if cell_count > most_cells { return none }

  streams = turn.places.map(place => Stream { place, stride: stride_of(turn, place.base) })
  var feeders = List.filled_by(cell_count, cell => turn.path.values.get(cell))
  for at, stream in streams {
    if stream.stride == 0 { continue }

    // Pointers only go up, so a turn can reach no further than where the next one starts.
    (base, offset) = (stream.place.base, stream.place.offset + stream.stride)
    next = turn.places.find_where(place => place.base == base and place.offset == offset)
    feeders[first_memory_cell + at] = if next is some(ahead) {
      turn.path.values.get(first_memory_cell + ahead)
    } else {
      none
    }
  }

  var planner = Planner { graph: turn.graph, streams, feeders }
  planner.find_sources()
  planner
}

// How far a base moves in each turn.
pub fn stride_of(turn: Turn, base: Base) -> u16 {
  if turn.path.x.base == base and base == :x { return u16.wrap(turn.path.x.offset) }
  if turn.path.y.base == base and base == :y { return u16.wrap(turn.path.y.offset) }
  0
}

fn bit(cell: Cell) -> u64 {
  claim if succeeds { cell < most_cells }

  if cell >= most_cells { fail BadPlan {} }
  u64(1) << cell
}

pub fn Planner.node(self, id: Id) -> Node { @graph.nodes.get(id) else fail BadPlan {} }

fn Planner.formula(self, id: Id) -> Formula {
  :formula(formula) = @node(id) else fail BadPlan {}
  formula
}

fn Planner.feeder(self, cell: Cell) -> Id? { @feeders.get(cell) else fail BadPlan {} }

// The feeder of a cell that depends on itself.
fn Planner.exit_of(self, cell: Cell) -> Id { @feeder(cell) else fail BadPlan {} }

fn Planner.depends_on(self, cell: Cell, source: Cell) -> Bool {
  ((@sources.get(cell) else fail BadPlan {}) & bit(source)) != 0
}

fn slot_in(slots: Map<Id, Slot>, id: Id) -> Slot { slots.get(id) else fail BadPlan {} }

fn new_column(edit columns: List<Column>, value: u8 = 0) -> Slot {
  claim if succeeds { result < columns.size }

  slot = Slot.of(columns.size) else fail BadPlan {}
  columns.push([value; most_turns])
  slot
}

fn Planner.inputs_of(edit self, id: Id) -> u64 {
  while @inputs.size <= id {
    decreases id - @inputs.size

    var cells: u64 = 0
    match @node(@inputs.size) {
      :constant(_) => {}
      :entry(cell) => cells = bit(cell)
      :formula(formula) => for operand in formula.operands() {
        cells |= @inputs.get(operand) else fail BadPlan {}
      }
    }

    @inputs.push(cells)
  }

  @inputs[id]
}

fn Planner.find_sources(edit self) {
  for cell, feeder in copy @feeders {
    direct = if feeder is some(id) { @inputs_of(id) } else { 0 }
    @sources[cell] = direct
  }

  for via in 0..@feeders.size {
    for cell in 0..@feeders.size {
      if @depends_on(cell, via) { @sources[cell] |= @sources[via] }
    }
  }
}

// Adds the steps that compute a node, and returns its column.
pub fn Planner.column_for(edit self, id: Id) -> Slot {
  // That's a chain of two formulas for each instruction of the longest turn.
  max_depth 600

  if @slots.get(id) is some(slot) { return slot }

  match @node(id) {
    :constant(value) => @slots[id] = new_column(edit @columns, value)
    :formula(formula) => {
      (p, q, r) = (@column_for(formula.p), @column_for(formula.q), @column_for(formula.r))
      if @slots.get(id) is some(slot) { return slot }  // A recurrence that it feeds needed it too.

      out = new_column(edit @columns)
      @slots[id] = out
      @steps.push(:calculate(Calculation { operation: formula.operation, out, p, q, r }))
    }
    :entry(cell) => @plan_entry(id, cell)
  }

  slot_in(@slots, id)
}

fn Planner.plan_entry(edit self, id: Id, cell: Cell) {
  stream = @streams.get(cell - first_memory_cell)
  feeder = @feeder(cell) else id
  if feeder == id {
    out = new_column(edit @columns)
    @slots[id] = out
    is_moving = @feeder(cell) is none and (stream?.stride else 0) > 0
    @steps.push(
      if is_moving and stream is some(from) { :load(out, from) } else { :spread(out, cell) }
    )
  } else if not @depends_on(cell, cell) {
    exit = @column_for(feeder)
    entry = @start(cell)
    @steps.push(:delay(Carry { entry, exit }))
  } else {
    @plan_recurrence(cell)
  }
}

fn Planner.start(edit self, cell: Cell) -> Slot {
  (id, slot) = (@graph.entry(cell), new_column(edit @columns))
  @slots[id] = slot
  @steps.push(:start(slot, cell))
  slot
}

// Plans the entries of a cell that depends on itself, and of the others on that circle.
fn Planner.plan_recurrence(edit self, first: Cell) {
  var cells = List<Cell>(), circle: u64 = 0
  for cell in 0..@feeders.size {
    if @depends_on(first, cell) and @depends_on(cell, first) {
      cells.push(cell)
      circle |= bit(cell)
    }
  }

  exits = cells.map(cell => @exit_of(cell))
  (inside, outside) = @split(exits, circle)
  if cells.size == 1 and (@plan_running(first, inside) or @plan_table(first, outside)) { return }

  var slots = Map<Id, Slot>()
  for id in outside { slots[id] = @column_for(id) }
  for cell in cells {
    id = @graph.entry(cell)
    slots[id] = @start(cell)
  }

  steps = calculations(@formulas(inside), edit slots, edit @columns)
  var carries = List<Carry>()
  for cell in cells {
    id = @graph.entry(cell)
    carries.push(Carry { entry: slot_in(slots, id), exit: slot_in(slots, @exit_of(cell)) })
  }

  @steps.push(:recur(steps, carries))
}

// Plans a cell that each turn only adds something to, or xors something into, if it's one.
fn Planner.plan_running(edit self, cell: Cell, inside: [Id]) -> Bool {
  for operation in [Operation.add, :differ] {
    change = @change_to(cell, inside, operation) else continue
    if @graph.value_of(change) is some(step) and operation == :add {
      // A counter is its first value plus a column that's known already.
      (id, first, out) = (@graph.entry(cell), new_column(edit @columns), new_column(edit @columns))
      ramp = new_column(edit @columns)
      for turn, edit byte in @columns[ramp] { byte = u8(turn) *% step }
      @steps.push(:spread(first, cell))
      @steps.push(:calculate(Calculation { operation, out, p: first, q: ramp, r: ramp }))
      @slots[id] = out
    } else {
      exit = @column_for(change)
      carry = Carry { entry: @start(cell), exit }
      @steps.push(if operation == :add { :running_sum(carry) } else { :running_xor(carry) })
    }

    return true
  }

  false
}

// A formula that doesn't use the cell, and that a turn combines with it by `wanted`. `inside` has
// the formulas that do use it, which end with its exit.
fn Planner.change_to(edit self, cell: Cell, inside: [Id], wanted: Operation) -> Id? {
  var changes = Map.of_pairs([(@graph.entry(cell), no)])
  for id in inside {
    formula = @formula(id)
    (operation, p, q, r) = (formula.operation, formula.p, formula.q, formula.r)
    is_alike = operation == wanted or (operation == :subtract and wanted == :add)
    changes[id] = match (changes.get(p), changes.get(q)) {
      (some(first), none) if is_alike => @graph.apply(operation, first, q)
      (none, some(second)) if operation == wanted => @graph.apply(operation, p, second)
      (some(first), some(second)) if operation == :choose and not changes.has(r) =>
        @graph.apply(:choose, first, second, r)
      else => return none
    }
  }

  changes.get(try inside.last())
}

// For a cell that each turn either overwrites or leaves alone, the condition of a write and its
// value. A call inside a branch treats the stack so.
pub fn Planner.overwrite_of(edit self, cell: Cell) -> (Id, Id)? {
  (inside, _) = @split([try @feeder(cell)], bit(cell))
  var writes = Map.of_pairs([(@graph.entry(cell), (no, no))])
  for id in inside {
    :formula(Formula { operation: :choose, p, q, r }) = @node(id) else return none
    if writes.has(r) { return none }

    (first, second) = (writes.get(p) else (yes, p), writes.get(q) else (yes, q))
    is_written = @graph.apply(:choose, first.0, second.0, r)
    writes[id] = (
      is_written,
      if first.0 == no {
        second.1
      } else if second.0 == no {
        first.1
      } else {
        @graph.apply(:choose, first.1, second.1, r)
      },
    )
  }

  writes.get(try inside.last())
}

// Plans a cell whose next value comes from its last and just one other byte, if it's one. However
// many formulas and branches that takes, it's then a single look-up in each turn.
fn Planner.plan_table(edit self, cell: Cell, outside: [Id]) -> Bool {
  input = @common_input(outside) else return false
  (entry, exit) = (@graph.entry(cell), @exit_of(cell))

  // The table is computed by columns too, with a turn for each value of the cell.
  var wanted = Set.of([exit]), formulas = List<Id>(), slots = Map<Id, Slot>()
  var scratch = List<Column>()
  for id in reverse 0..=exit {
    if not wanted.has(id) { continue }

    if id != input and @node(id) is :formula(formula) {
      formulas.push(id)
      wanted.extend(formula.operands())
    } else {
      slots[id] = new_column(edit scratch, @graph.value_of(id) else 0)
    }
  }

  formulas.reverse()
  steps = calculations(@formulas(formulas), edit slots, edit scratch)
  input_slot = if input == no { none } else { slot_in(slots, input) }
  turn = Carry { entry: slot_in(slots, entry), exit: slot_in(slots, exit) }
  if not (steps.all(step => step.fits(scratch.size))
      and turn.fits(scratch.size)
      and (input_slot else 0) < scratch.size) {
    fail BadPlan {}
  }

  answers = tabulate(edit scratch, steps, turn, input_slot)
  inputs = @column_for(input)
  carry = Carry { entry: @start(cell), exit: inputs }
  @steps.push(:look_up(carry, answers))
  true
}

// One node that all of these can be computed from, with constants.
fn Planner.common_input(self, nodes: [Id]) -> Id? {
  var inputs = nodes.filter(id => @graph.value_of(id) is none)
  for latest in reverse 0..=(inputs.max() else 0) {
    if inputs.size <= 1 { break }
    if not inputs.has(latest) { continue }

    :formula(formula) = @node(latest) else continue
    inputs.retain(id => id != latest)
    for id in formula.operands() {
      if @graph.value_of(id) is none { inputs.push_unique(id) }
    }
  }

  if inputs.size > 1 { none } else { inputs.first() else no }
}

// The formulas behind `exits` that use the cells of `circle`, in order, and the other nodes that
// those use.
fn Planner.split(edit self, exits: [Id], circle: u64) -> (List<Id>, List<Id>) {
  var wanted = Set.of(exits), inside = List<Id>(), outside = List<Id>()
  for id in reverse 0..=(exits.max() else 0) {
    if not wanted.has(id) { continue }

    if (@inputs_of(id) & circle) == 0 {
      outside.push(id)
    } else if @node(id) is :formula(formula) {
      inside.push(id)
      wanted.extend(formula.operands())
    }
  }

  inside.reverse()
  (inside, outside)
}

fn Planner.formulas(self, ids: [Id]) -> List<(Id, Formula)> { ids.map(id => (id, @formula(id))) }

// Gives each formula a new column. `slots` has those of the nodes that they use.
fn calculations(
  formulas: [(Id, Formula)],
  edit slots: Map<Id, Slot>,
  edit columns: List<Column>,
) -> List<Calculation> {
  var steps = List<Calculation>()
  for (id, formula) in formulas {
    (p, q, r) = (slot_in(slots, formula.p), slot_in(slots, formula.q), slot_in(slots, formula.r))
    out = new_column(edit columns)
    slots[id] = out
    steps.push(Calculation { operation: formula.operation, out, p, q, r })
  }

  steps
}
