fn Graph.evaluate(self, id: Id, cells: [u8]) -> u8 {
  match @nodes[id] {
    :constant(value) => value
    :entry(cell) => cells[cell]
    :formula(f) =>
      f.operation.of(@evaluate(f.p, cells), @evaluate(f.q, cells), @evaluate(f.r, cells))
  }
}

test "no shortcut changes a formula's value" (cells: [u8; 3]) {
  var graph = Graph.new()
  ids = [no, yes, graph.constant(1), graph.entry(0), graph.entry(1), graph.entry(2)]
  for operation in Operation.all {
    for at in 0..6 * 6 * 6 {
      (p, q, r) = (ids[at % 6], ids[at / 6 % 6], ids[at / 36])
      id = graph.apply(operation, p, q, r)
      value =
        operation.of(graph.evaluate(p, cells), graph.evaluate(q, cells), graph.evaluate(r, cells))
      opposite = graph.opposite(id)
      expect graph.evaluate(id, cells) == value and graph.evaluate(opposite, cells) == ~value
    }
  }
}
