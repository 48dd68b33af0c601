// The rules of a transfer, as the programs of a whole run see them. No other emulator is asked, so
// these would catch a mistake that the plain versions shared.

import cablelink { Handheld, Hertz, Link, Pull, Setup, Side, State }
import random { Rng }
import ../assembler { assemble }

// After `delay` cycles, a program offers `byte` and waits. With `patience`, it gives up instead
// after that many cycles, and never finds out what happened.
data Offer { delay: Int, is_send: Bool, byte: u8, patience: Int? = none }

const done = 0
const pulled = 4

// Each offer leaves its status, plus 1, and what it received.
fn program_for(offers: [Offer]) -> List<u8> {
  var source = ""
  for at, offer in offers {
    source.add("set {offer.byte}\n{"nop\n".repeat(offer.delay)}")
    source.add(if offer.is_send { "send\n" } else { "listen\n" })
    source.add(match offer.patience {
      some(cycles) => "{"nop\n".repeat(cycles)}stop\n"
      none => "wait\nadd 1\nstore {0x8000 + 2 * at}\nreceive\nstore {0x8001 + 2 * at}\n"
    })
  }

  assemble(source) catch e { panic("{e}") }
}

fn status_of(state: State, at: Int) -> Int { Int(state.memory[0x8000 + 2 * at]) - 1 }

fn received(state: State, at: Int) -> u8 { state.memory[0x8001 + 2 * at] }

fn any_setup(edit rng: Rng, left: [Offer], right: [Offer], span: Int) -> Setup {
  clocks: [Hertz; 5] = [1_000_000, 1_000_000, 999_999, 1_300_000, 400_000]
  Setup {
    left: Handheld { program: program_for(left), hertz: clocks[rng.below(clocks.size)] },
    right: Handheld { program: program_for(right), hertz: clocks[rng.below(clocks.size)] },
    pulls: List.filled_by(rng.below(4), _ => Pull {
      at: rng.below(span) * 1us,
      lasting: rng.below(3) * rng.below(10) * 1us,
    }),
    cycles_per_pulse: u32(rng.between(1, 4)),
  }
}

// No two offers of a run have the same byte, so each byte says where it came from.
fn any_offers(edit rng: Rng, bytes: [u8]) -> List<Offer> {
  sends_often = rng.chance(0.5)
  bytes.map(byte => {
    is_send = sends_often == rng.chance(0.85)
    patience = if not is_send and rng.chance(0.3) { rng.below(40) } else { none }
    Offer { delay: rng.below(12), is_send, byte, patience }
  })
}

// The bytes that a program was told had been swapped: its own, and then the other's.
fn told_done(state: State, offers: [Offer]) -> List<(u8, u8)> {
  var swaps = List<(u8, u8)>()
  for at, offer in offers {
    if status_of(state, at) == done { swaps.push((offer.byte, received(state, at))) }
  }

  swaps
}

test "when one is told that it's done, so is the other, and the log says so" (seed: u64) {
  var rng = random.new(seed), bytes = List.filled_by(256, byte => u8(byte))
  for _ in 0..20 {
    rng.shuffle(edit bytes)
    (left, right) = (any_offers(edit rng, bytes[..20]), any_offers(edit rng, bytes[20..40]))
    outcome = cablelink.run(any_setup(edit rng, left, right, 600), 1s)
    logged = outcome.log.filter_map(event => match event {
      :swapped(swap) if swap.sender == :left => (swap.sent, swap.answer)
      :swapped(swap) => (swap.answer, swap.sent)
      else => none
    })

    waited_for = (left + right).filter(offer => offer.patience is none).map(offer => offer.byte)
    expect logged.all(swap => bytes[..20].has(swap.0) and bytes[20..40].has(swap.1))
    expect told_done(outcome.left, left) == logged.filter(swap => waited_for.has(swap.0))
    expect told_done(outcome.right, right)
      == logged.map(swap => (swap.1, swap.0)).filter(swap => waited_for.has(swap.0))
  }
}

// Whether the cable is out at any time from one handheld's cycle `from` through another's `to`.
fn is_out_between(pull: Pull, from: Int, from_hertz: Int, to: Int, to_hertz: Int) -> Bool {
  back_in = pull.at + (pull.lasting else 1s)
  back_in.micros() * from_hertz > from * 1_000_000 and pull.at.micros() * to_hertz <= to * 1_000_000
}

test "a byte gets through unless the cable is out at some time before its last pulse" (seed: u64) {
  var rng = random.new(seed)
  for _ in 0..40 {
    // The listener is ready by the first pulse, even on the slowest clock.
    send = Offer { delay: rng.between(30, 40), is_send: true, byte: u8(rng.below(256)) }
    listen = Offer { delay: rng.below(8), is_send: false, byte: u8(rng.below(256)) }
    var setup = any_setup(edit rng, [send], [listen], 200)
    (send_hertz, listen_hertz) = (setup.left.hertz, setup.right.hertz)
    is_mirrored = rng.chance(0.5)
    if is_mirrored { swap(edit setup.left, edit setup.right) }

    outcome = cablelink.run(setup, 1s)
    (sender, listener) = if is_mirrored {
      (outcome.right, outcome.left)
    } else {
      (outcome.left, outcome.right)
    }

    (listens_at, last_pulse) = (2 + listen.delay, 2 + send.delay + 8 * setup.cycles_per_pulse)
    is_interrupted = setup.pulls.any(
      pull => is_out_between(pull, listens_at, listen_hertz, last_pulse, send_hertz)
    )

    expect outcome.log.any(event => event is :swapped(_)) == not is_interrupted
    if is_interrupted {
      expect status_of(sender, 0) > done and status_of(listener, 0) == pulled
    } else {
      expect (status_of(sender, 0), received(sender, 0)) == (done, listen.byte)
      expect (status_of(listener, 0), received(listener, 0)) == (done, send.byte)
    }
  }
}

// Offers `byte` again and again, and counts at 0x8000 the times that it's told `done`. It halts if
// it's ever told so with anything but `answer`.
fn checker(command: Str, byte: u8, answer: u8) -> List<u8> {
  source = """
    again: set {byte}
           {command}
           wait
           jump_nonzero again
           receive
           compare {answer}
           jump_nonzero wrong
           load 0x8000
           add 1
           store 0x8000
           jump again
    wrong: halt
    """
  assemble(source) catch e { panic("{e}") }
}

test "no resets can pass off a mixed byte as done, or stop later ones from getting through" (
  seed: u64,
) {
  var rng = random.new(seed), setup = any_setup(edit rng, [], [], 600)
  (sent, answer) = (u8(rng.below(256)), u8(rng.below(256)))
  (setup.left.program, setup.right.program) =
    (checker("send", sent, answer), checker("listen", answer, sent))
  if rng.chance(0.5) { swap(edit setup.left, edit setup.right) }

  var link = Link.new(setup), pulses = 0
  for _ in 0..40 {
    link.reset(Side.all[rng.below(2)])

    // The log ends every byte, and only a whole one as swapped.
    for entry in link.advance(rng.below(60) * 1us) {
      match entry {
        :pulse(_) => pulses += 1
        :swapped(swap) =>
          expect (replace(edit pulses, 0), swap.sent, swap.answer) == (8, sent, answer)
        :unanswered(_) => expect replace(edit pulses, 0) == 8
        :cut_off(cut) => expect replace(edit pulses, 0) == cut.pulses
        :unplugged(_) | :plugged_in(_) => {}
      }
    }

    expect Side.all.all(side => link.state(side).activity == :running)
  }

  before = copy link
  _ = link.advance(2ms)
  for side in Side.all {
    expect link.state(side).activity == :running
    expect link.state(side).memory[0x8000] != before.state(side).memory[0x8000]
  }
}
