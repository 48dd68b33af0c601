import ./cases { any_case, any_long_case, any_lopsided_case }
import ./setups { raw_pair }

test "a link gives the same as single cycles, whatever is done between advances" (seed: u64) {
  var rng = random.new(seed)
  for _ in 0..4 { play_both(edit rng, any_case(edit rng)) }
}

test "a link matches single cycles when one clock is far slower than the other" (seed: u64) {
  var rng = random.new(seed)
  for _ in 0..2 { play_both(edit rng, any_lopsided_case(edit rng)) }
}

test "a link matches single cycles when loops get hot" (seed: u64) {
  set_time_limit(120s)
  var rng = random.new(seed)
  sample = any_long_case(edit rng)
  play_both(edit rng, Case { ..sample, duration: min(sample.duration, 20ms) })
}

test "a link matches single cycles with any bytes at all as its programs" (
  left: List<u8>,
  right: List<u8>,
  seed: u64,
) {
  var rng = random.new(seed)
  play_both(edit rng, Case { setup: raw_pair(left, right), duration: 300us })
}
