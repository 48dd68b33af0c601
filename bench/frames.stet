// Times ten minutes of play at 60 frames a second against one run, and checks that they agree.
// Results go to standard output and times to standard error.
//
// Given a number, it only plays that many frames and drops their entries, for measuring memory.
import cablelink { Handheld, Link, Outcome, Pull, Setup, Side }
import ../tests/setups { talkers, unplugged }
import ../tests/traders { session }

const frame = 16_667us
const frames = 36_000

// Returns how many entries there were.
fn play(setup: Setup, count: Int, between_frames: fn(Link)) -> Int {
  var link = Link.new(setup), entries = 0
  for _ in 0..count {
    entries += link.advance(frame).size
    between_frames(link)
  }

  entries
}

fn check(setup: Setup, whole: Outcome) {
  var link = Link.new(setup), told = 0
  for _ in 0..frames {
    entries = link.advance(frame)
    if entries != whole.log[told..told + entries.size] { panic("the entries differ") }
    told += entries.size
  }

  if told != whole.log.size
      or link.state(:left) != whole.left
      or link.state(:right) != whole.right {
    panic("the results differ")
  }
}

fn milliseconds<E>(work: fn() fails E) -> Int {
  start = Clock.monotonic()
  work()
  (Clock.monotonic() - start).ms()
}

fn time(name: Str, setup: Setup) {
  whole = cablelink.run(setup, frames * frame)
  check(setup, whole)

  var entries = 0, total: u8 = 0
  running = milliseconds(() => { entries = cablelink.run(setup, frames * frame).log.size })
  playing = milliseconds(() => {
    entries = play(setup, frames, _ => {})
  })

  looking = milliseconds(() => {
    entries = play(setup, frames, link => {
      for side in Side.all {
        total = total +% link.state(side).memory[link.switches() % 0x10000]
      }
    })
  })

  Console.print("{name}: {entries} entries")
  Log.line(
    "{running} ms in one run, {playing} ms in frames, {looking} ms if it looks (saw {total})"
  )
}

fn main() {
  if Env.args().first()?.to_int() is some(count) {
    return Console.print("{play(talkers(), count, _ => {})} entries")
  }

  time("talking", talkers())
  time("cable out", unplugged(talkers()))
  pulls = List.filled_by(100_000, at => Pull { at: at * 6ms, lasting: 10us })
  time("100,000 pulls", Setup { ..talkers(), pulls })
  time("usual work", session(:sleeping, :usual, 512, frames * frame))
  time("irregular work", session(:sleeping, :irregular, 512, frames * frame))
}
