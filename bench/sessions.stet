// Times three long trading sessions, including a pass over each log. The argument, if there is one,
// is the kind of work that the programs do between blocks. Results go to standard output and times
// to standard error, so that `stet profile` can check that two builds agree.
import cablelink { Outcome, PulseCycles }
import ../tests/traders { Manner, Work, session }

fn digest(outcome: Outcome) -> u64 {
  var total: u64 = 0
  for event in outcome.log {
    total = total.rotate_left(1) +% match event {
      :pulse(pulse) => u64(pulse.cycle) + u64(pulse.sent) + u64(pulse.answer else true)
      :swapped(swap) => u64(swap.sent) * 256 + u64(swap.answer)
      :unanswered(_) => 1
      :cut_off(cut) => u64(cut.pulses)
      :unplugged(at) | :plugged_in(at) => u64(at.micros())
    }
  }

  for byte in outcome.left.memory + outcome.right.memory { total = total.rotate_left(1) +% byte }
  total +% u64(outcome.left.cycle + outcome.right.cycle)
}

fn time(manner: Manner, work: Work, cycles_per_pulse: PulseCycles, duration: Duration) {
  setup = session(manner, work, cycles_per_pulse, duration)
  start = Clock.monotonic()
  outcome = cablelink.run(setup, duration)
  middle = Clock.monotonic()
  Console.print("{outcome.log.size} events, {outcome.switches} switches, digest {digest(outcome)}")
  (running, reading) = ((middle - start).ms(), (Clock.monotonic() - middle).ms())
  Log.line(
    "{duration} at {cycles_per_pulse} cycles a pulse: {running} ms, and {reading} ms to read the log"
  )
}

fn main() {
  work = Work.from_name((Env.args().first() else "usual").utf8_lossy()) else panic("no such work")
  time(:sleeping, work, 512, 10m)
  time(:polling, work, 512, 10m)
  time(:polling, work, 16, 2m)
}
