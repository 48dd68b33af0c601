test "an advance takes the pulls that start before its end, in any order" {
  pulls = [Pull { at: 9s }, Pull { at: 2s, lasting: 1s }, Pull { at: 5s, lasting: 0s }]
  var cable = Cable.new(pulls)
  expect cable.advance(5s) == [pulls[1]] and cable.is_plugged_in()
  expect cable.advance(9s) == [pulls[2]] and cable.is_plugged_in()
  expect cable.advance(10s) == [pulls[0]] and not cable.is_plugged_in()
}

test "of the pulls that have started, it keeps only the last to end, until that's over" {
  var cable =
    Cable.new(List.filled_by(50, at => Pull { at: at * 1s, lasting: (100 - 2 * at) * 1s }))
  expect cable.advance(60s).size == 50
  expect cable.advance(100s) == [Pull { at: 0s, lasting: 100s }] and not cable.is_plugged_in()
  expect cable.advance(101s).size == 1 and cable.is_plugged_in()
  expect cable.pulls.is_empty()
}
