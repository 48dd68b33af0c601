// Times batches against single cycles, on 10 emulated seconds of two 4 MHz handhelds, and checks
// that they agree.
import cablelink { Handheld, Pull, Setup }
import ../tests/lockstep
import ../tests/setups { drifting_pair, talkers }

const duration = 10s

const work =
  "count 200\nmix: load_x\nadd_b\nswap\nxor_b\nshift_left\ninc_x\nstore 0x8000\nrepeat mix"

const poll = "poll: status\ncompare 2\njump_zero poll"

fn time(name: Str, setup: Setup) {
  start = Clock.monotonic()
  batched = cablelink.run(setup, duration)
  middle = Clock.monotonic()
  plain = lockstep.run(setup, duration)
  (fast, slow) = (middle - start, Clock.monotonic() - middle)
  if (batched.left, batched.right) != (plain.left, plain.right) or batched.log != plain.log {
    panic("the results differ")
  }

  Console.print(
    "{name.pad_end(22)}{"{batched.switches}".pad_start(9)}{"{plain.switches}".pad_start(10)}"
      + "{"{fast.ms()}".pad_start(8)}{"{slow.ms()}".pad_start(8)}"
  )
}

fn main() {
  Console.print("                       switches     plain      ms   plain")
  alone = "top: nop\n{work}\njump top"
  time("no traffic", drifting_pair(alone, alone))
  time("sleeping traders", talkers())
  time("polling traders", talkers(poll))
  time("working traders", talkers("{work}\nwait"))
  pulls = List.filled_by(1000, i => Pull { at: i * 10ms, lasting: 3ms })
  time("1,000 pulls", Setup { ..talkers(poll), pulls })
  time("a pulse each 8 cycles", Setup { ..talkers(poll), cycles_per_pulse: 8 })
}
