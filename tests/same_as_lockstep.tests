import cablelink { Handheld, Setup }
import random
import ./cases { any_case, any_long_case, any_lopsided_case }
import ./lockstep
import ./setups { raw_pair }

fn expect_same(setup: Setup, duration: Duration) {
  (batched, plain) = (cablelink.run(setup, duration), lockstep.run(setup, duration))
  expect batched.log == plain.log
  for (state, plain_state) in [(batched.left, plain.left), (batched.right, plain.right)] {
    expect (state.registers, state.port) == (plain_state.registers, plain_state.port)
    expect (state.activity, state.cycle) == (plain_state.activity, plain_state.cycle)
    expect state.memory == plain_state.memory
  }
}

test "batches give the same result as single cycles" (seed: u64) {
  var rng = random.new(seed)
  for _ in 0..20 {
    sample = any_case(edit rng)
    expect_same(sample.setup, sample.duration)
  }
}

test "so do long runs, whose loops get hot" (seed: u64) {
  set_time_limit(120s)
  var rng = random.new(seed)
  sample = any_long_case(edit rng)
  expect_same(sample.setup, min(sample.duration, 40ms))
}

test "so do runs in which one clock is far slower than the other" (seed: u64) {
  var rng = random.new(seed)
  for _ in 0..10 {
    sample = any_lopsided_case(edit rng)
    expect_same(sample.setup, sample.duration)
  }
}

test "so do any bytes at all" (left: List<u8>, right: List<u8>) {
  expect_same(raw_pair(left, right), 300us)
}

test "so do the most extreme clocks" {
  var rng = random.new(each(0..4))
  var setup = any_case(edit rng).setup
  setup.left.hertz = each(1, 0xffff_fffe)
  setup.right.hertz = each(1, 0xffff_ffff)
  setup.cycles_per_pulse = each(1, 0xffff_ffff)
  expect_same(setup, if setup.left.hertz == setup.right.hertz { 300s } else { 2us })
}
