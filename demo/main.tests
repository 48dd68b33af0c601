import system { FakeLog, FakeStdout }

test "the first trade goes through, and the second leaves both as they were" {
  var stdout = FakeStdout.new()
  code = with Console = edit stdout, Log = FakeLog.new() { main() }
  printed = stdout.out.utf8_lossy()
  expect code == 0
  expect printed.lines().filter(line => line.starts_with("Left has"))
    == ["Left has Emberkit, and right has Mossling.", "Left has Mossling, and right has Emberkit."]
}

fn creatures_after(pull: Pull) -> (Text, Text) {
  outcome = cablelink.run(setup_with([pull]), 12ms)
  (creature_in(outcome.left), creature_in(outcome.right))
}

// The last pulse comes after about 7.85 ms.
test "no creature is lost, copied or mixed, whenever the cable is pulled" {
  for micros in 0..8_000 by 61 {
    at = micros * 1us
    expect creatures_after(Pull { at, lasting: 10us }) == ("Emberkit", "Mossling")
    expect creatures_after(Pull { at })
      == if at < 7850us { ("Mossling", "Emberkit") } else { ("Emberkit", "Mossling") }
  }
}
