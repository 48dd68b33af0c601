import random
import ./cases { any_case }

test "the plain version gives the same however its time is cut" (seed: u64) {
  var rng = random.new(seed)
  sample = any_case(edit rng)
  var link = Link.new(sample.setup), log = List<Event>()
  while link.time < sample.duration {
    log.append(link.advance(min(rng.below(20) * 1us, sample.duration - link.time)))
  }

  whole = run(sample.setup, sample.duration)
  expect log == whole.log and link.state(:left) == whole.left and link.state(:right) == whole.right
}
