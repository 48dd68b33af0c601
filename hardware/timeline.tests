fn changes_for(pulls: [Pull]) -> List<(Duration, Bool)> {
  Timeline.new(3, 2, pulls, 10s).changes.map(change => (change.time, change.is_plugged_in))
}

test "pulls can come in any order, and those that overlap or touch are merged" {
  pulls = [
    Pull { at: 8s },
    Pull { at: 2s, lasting: 1s },
    Pull { at: 1s, lasting: 3s },
    Pull { at: 4s, lasting: 1s },
    Pull { at: 6s, lasting: 0s },
    Pull { at: 9s, lasting: 1us },
  ]
  expect changes_for(pulls) == [(1s, false), (5s, true), (6s, false), (6s, true), (8s, false)]
  expect changes_for([Pull { at: 10s }]) == []
}

test "in a tie, the cable goes first, then left, then right" {
  timeline = Timeline.new(3, 2, [Pull { at: 1s, lasting: 1us }], 10s)
  (left, right) = (timeline.instant_of(:left, 3), timeline.instant_of(:right, 2))
  expect timeline.changes[0].instant < left < right < timeline.changes[1].instant
}

test "a run has the cycles that start before its end" {
  timeline = Timeline.new(4_194_304, 4_194_000, [], 1ms)
  expect timeline.cycle_from(:left, timeline.end) == 4195
  expect timeline.cycle_from(:right, never_instant) == 4194
}

test "cycle_from finds the first cycle" (left: Hertz, right: Hertz, side: Side, instant: u32) {
  timeline = Timeline.new(left, right, [], 24h)
  cycle = timeline.cycle_from(side, instant)
  target = min(i128(instant), timeline.end)
  expect timeline.instant_of(side, cycle - 1) < target <= timeline.instant_of(side, cycle)
}

test "impossible times are refused" {
  forever_long = Duration.from_seconds(Int.max_value())
  expect Timeline.new(1, 1, [], -1us) fails :negative_duration
  expect Timeline.new(1, 0xffff_ffff, [], forever_long) fails :too_long
  expect Timeline.new(1, 1, [Pull { at: 0s }, Pull { at: -1us }], 1s) fails :invalid_pull(1)
  expect Timeline.new(1, 1, [Pull { at: 0s, lasting: -1us }], 1s) fails :invalid_pull(0)
}

test "a converter agrees with the instants" (left: Hertz, right: Hertz, side: Side, place: u64) {
  timeline = Timeline.new(left, right, [], 30 * 365 * 24h)
  cycle = Int(place % u64(timeline.cycle_from(side, timeline.end)))
  (now, after) = (timeline.instant_of(side, cycle), timeline.converter(side).cycle_after(cycle))
  expect timeline.instant_of(side.other(), after - 1)
    < now
    < timeline.instant_of(side.other(), after)
}

test "a converter settles ties, however late they come" {
  (left, right) =
    each((3, 2), (7, 7), (4_194_304, 4_190_000), (0xffff_ffff, 0xffff_fffe), (1, 0xffff_ffff))
  timeline = Timeline.new(Hertz(left), Hertz(right), [], 30 * 365 * 24h)
  second = each(0, 1, 946_079_999)
  expect timeline.converter(:left).cycle_after(second * left) == second * right
  expect timeline.converter(:right).cycle_after(second * right) == second * left + 1
}
