// Formulas for the bytes that one turn of a loop computes. A condition is a byte too: 0xff or 0.

must not panic

pub type Operation = add | subtract | both | either | differ | halve | equal | less | choose

// Only `choose` looks at `r`, and `halve` looks only at `p`.
pub inline fn Operation.of(self, p: u8, q: u8, r: u8) -> u8 {
  match self {
    :add => p +% q
    :subtract => p -% q
    :both => p & q
    :either => p | q
    :differ => p ^ q
    :halve => p >> 1
    :equal => if p == q { 0xff } else { 0 }
    :less => if p < q { 0xff } else { 0 }
    :choose => (p & r) | (q & ~r)
  }
}

// A position in a Graph. A node's operands always come before it.
pub type Id = Size

// A register, a flag or a byte of memory, by its number in the loop's list of them.
pub type Cell = Size

pub data Formula { operation: Operation, p: Id, q: Id, r: Id }

pub fn Formula.operands(self) -> [Id; 3] { [@p, @q, @r] }

// `entry` is what a cell holds as the turn starts.
pub type Node = constant(u8) | entry(Cell) | formula(Formula)

pub const no: Id = 0
pub const yes: Id = 1

// Each node is stored once, so two ids are the same formula only if they're equal.
pub type Graph { pub readonly nodes: List<Node> = [], ids: Map<Node, Id> = Map() }

pub fn Graph.new() -> Graph {
  var graph = Graph {}
  _ = (graph.constant(0), graph.constant(0xff))
  graph
}

pub fn Graph.constant(edit self, value: u8) -> Id { @id_of(:constant(value)) }

pub fn Graph.entry(edit self, cell: Cell) -> Id { @id_of(:entry(cell)) }

pub fn Graph.value_of(self, id: Id) -> u8? {
  if @nodes.get(id) is some(:constant(value)) { value } else { none }
}

pub fn Graph.apply(edit self, operation: Operation, p: Id, q: Id = no, r: Id = no) -> Id {
  if (@value_of(p), @value_of(q), @value_of(r)) is (some(first), some(second), some(third)) {
    return @constant(operation.of(first, second, third))
  }

  match operation {
    :add | :subtract | :either | :differ if q == no => p
    :add | :either | :differ if p == no => q
    :both if p == yes => q
    :both if q == yes => p
    :choose if p == q or r == yes => p
    :choose if r == no => q
    :choose if p == yes and q == no => r
    else => @id_of(:formula(Formula { operation, p, q, r }))
  }
}

pub fn Graph.opposite(edit self, condition: Id) -> Id {
  if @nodes.get(condition) is some(:formula(Formula { operation: :differ, p, q, .. }))
      and q == yes {
    return p
  }

  @apply(:differ, condition, yes)
}

fn Graph.id_of(edit self, node: Node) -> Id {
  id = @ids.get_or_insert(node, @nodes.size)
  if id == @nodes.size { @nodes.push(node) }
  id
}
