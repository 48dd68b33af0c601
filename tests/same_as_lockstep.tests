import random
import ./cases { any_case, any_long_case, any_lopsided_case }
import ./comparisons { compare_run_with_lockstep }
import ./setups { raw_pair }

test "batches give the same result as single cycles" (seed: u64) {
  var rng = random.new(seed)
  for _ in 0..20 {
    sample = any_case(edit rng)
    expect compare_run_with_lockstep(sample.setup, sample.duration) succeeds
  }
}

test "a long run matches single cycles when its loops get hot" (seed: u64) {
  set_time_limit(120s)
  var rng = random.new(seed)
  sample = any_long_case(edit rng)
  expect compare_run_with_lockstep(sample.setup, min(sample.duration, 40ms)) succeeds
}

test "a run matches single cycles when one clock is far slower than the other" (seed: u64) {
  var rng = random.new(seed)
  for _ in 0..10 {
    sample = any_lopsided_case(edit rng)
    expect compare_run_with_lockstep(sample.setup, sample.duration) succeeds
  }
}

test "a run matches single cycles with any bytes at all as its programs" (
  left: List<u8>,
  right: List<u8>,
) {
  expect compare_run_with_lockstep(raw_pair(left, right), 300us) succeeds
}

test "a run matches single cycles at the most extreme clocks" {
  var rng = random.new(each(0..4))
  var setup = any_case(edit rng).setup
  setup.left.hertz = each(1, 0xffff_fffe)
  setup.right.hertz = each(1, 0xffff_ffff)
  setup.cycles_per_pulse = each(1, 0xffff_ffff)
  expect compare_run_with_lockstep(
    setup,
    if setup.left.hertz == setup.right.hertz { 300s } else { 2us },
  ) succeeds
}
