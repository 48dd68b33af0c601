// Makes up programs that wait in a loop, by polling or by retrying with the cable out.

import cablelink { Handheld, Pull, Setup }
import random { Rng }
import ./cases { Case }
import ./choices { one_of }
import ./lockstep
import ../assembler { assemble }

// Its loop has the `nop` at `turn_mark` in each turn, and every turn takes as long. From the second
// on, the handheld comes round to the same registers and memory after `turns` of them.
pub data IdleLoop { setup: Setup, turns: Int }

const turn_mark: u16 = 3

// Runs single cycles until the loop has settled, and returns the cycles that it takes to come
// round.
pub fn IdleLoop.measure_round(self, edit plain: lockstep.Link) -> Int {
  for _ in 0..2 { go_to_next_turn(edit plain) }
  start = plain.time
  go_to_next_turn(edit plain)
  (plain.time - start).micros() * @turns
}

fn go_to_next_turn(edit plain: lockstep.Link) {
  loop {
    _ = plain.advance(1us)
    state = plain.state(:left)
    if state.registers.pc == turn_mark and state.cycle == plain.time.micros() { return }
  }
}

// Left waits for good at 1 MHz, and right has halted. First, left uses its port in the same way for
// `busy_turns` of a loop that isn't idle.
pub fn any_idle_loop(edit rng: Rng, busy_turns: u8 = 0) -> IdleLoop {
  is_retry = rng.chance(0.5)
  turns = if rng.chance(0.3) { 256 } else { 1 }
  var parts = List.filled_by(rng.below(4), at => any_undone_work(edit rng, at, 250 / turns + 3))
  if turns > 1 { parts.push(any_counter(edit rng)) }
  use_port = if is_retry { any_retry(edit rng) } else { any_poll(edit rng) }
  parts.push(use_port)
  rng.shuffle(edit parts)

  history =
    one_of(edit rng, ["", "", "set 17\nwarm: count 0\ncall pause\nadd 255\njump_nonzero warm"])
  start = "{history}\n{one_of(edit rng, ["", "listen"])}\n{busy_loop(use_port, busy_turns)}"
  setup = Setup {
    left: Handheld { program: program_of(start, parts), hertz: 1_000_000 },
    right: Handheld { program: [], hertz: 1_000_000 },
    pulls: if is_retry or rng.chance(0.3) { [Pull { at: 0s }] } else { [] },
  }

  IdleLoop { setup, turns }
}

pub const longest_busy_turn = 200_000

fn busy_loop(use_port: Str, turns: u8) -> Text {
  if turns == 0 { return "" }

  """
    busy:  {use_port}
           set 0
    spell: count 0
    tick:  repeat tick
           add 255
           jump_nonzero spell
           load 0x302
           add 1
           store 0x302
           compare {turns}
           jump_nonzero busy
    """
}

// Both wait in loops that are idle, or that only look it for a while. The cable is often out.
pub fn any_waiting_case(edit rng: Rng) -> Case {
  span = one_of(edit rng, [1000, 5000, 40_000])
  var pulls = List.filled_by(rng.below(4), _ => Pull {
    at: rng.below(span) * 1us,
    lasting: rng.below(span / 2) * 1us,
  })

  if rng.chance(0.5) {
    pulls.push(Pull { at: 0s, lasting: rng.below(2 * span) * 1us })
  }

  setup = Setup {
    left: any_waiter(edit rng),
    right: any_waiter(edit rng),
    pulls,
    cycles_per_pulse: one_of(edit rng, [u32(1), 20, 512]),
  }

  Case { setup, duration: span * 1us }
}

fn any_waiter(edit rng: Rng) -> Handheld {
  most = one_of(edit rng, [3, 3, 60])
  var parts = List.filled_by(rng.below(3), at => any_undone_work(edit rng, at, most))
  if rng.chance(0.3) { parts.push(any_counter(edit rng)) }
  if rng.chance(0.5) { parts.push(any_progress(edit rng)) }
  for _ in 0..if rng.chance(0.8) { 1 } else { 2 } {
    use_port = if rng.chance(0.5) { any_retry(edit rng) } else { any_poll(edit rng) }
    parts.push("{use_port}\n{one_of(edit rng, ["", "store 0x300", "compare 0\njump_zero start"])}")
  }

  rng.shuffle(edit parts)
  start = "load 0x301\nadd 1\nstore 0x301\n{one_of(edit rng, ["", "listen", "listen", "send"])}"
  Handheld { program: program_of(start, parts), hertz: one_of(edit rng, [u32(1_000_000), 999_999]) }
}

fn program_of(start: Str, parts: [Text]) -> List<u8> {
  assemble("""
            jump start
    top:    nop
            {parts.join("\n")}
            jump top
    start:  {start}
            jump top
    offer:  send
            ret
    sleep:  wait
            ret
    check:  status
            ret
    pause:  call nothing
            repeat pause
    nothing: ret
    """) catch e {
    panic("{e}")
  }
}

fn any_retry(edit rng: Rng) -> Text {
  command = one_of(edit rng, ["send", "listen", "call offer", "stop\nsend"])
  "set {rng.below(256)}\n{command}\n{one_of(edit rng, ["wait", "call sleep", "status", "receive"])}"
}

fn any_poll(edit rng: Rng) -> Text {
  one_of(edit rng, ["status", "status", "call check", "status\ncall check"])
}

// Work that leaves memory as its last turn did. An inner loop has at most `most` turns.
fn any_undone_work(edit rng: Rng, at: Int, most: Int) -> Text {
  (address, count) = (any_address(edit rng), rng.between(1, most))
  match rng.below(6) {
    0 => "call nothing"
    1 => "count {count}\ncall pause"
    2 => "set 1\nstore {address}\nset 0\nstore {address}"
    3 => "set 9\nstore patch{at}\npatch{at}: nop\nswap\nset 1\nstore patch{at}"
    else => [1, 0]
      .map(byte => """
        point {address}
        count {count}
        set {byte}
        fill{at}_{byte}: store_x
        {"inc_x\n".repeat(1 + at % 2)}repeat fill{at}_{byte}
        """)
      .join("\n")
  }
}

// It comes round within 256 turns. The second kind changes two bytes by turns.
fn any_counter(edit rng: Rng) -> Text {
  (address, other) = (any_address(edit rng), any_address(edit rng))
  step = one_of(edit rng, [1, 7, 64, 128])
  match rng.below(4) {
    0 => "swap\nadd {step}\nswap"
    1 => "load {address}\nswap\nload {other}\nadd 128\nstore {address}\nset 0\nswap\nstore {other}"
    else => "load {address}\nadd {step}\nstore {address}"
  }
}

// Work that gets somewhere, though it hardly shows in the registers or in most of memory.
fn any_progress(edit rng: Rng) -> Text {
  (low, high, step) = (any_address(edit rng), any_address(edit rng), one_of(edit rng, [1, 64, 128]))
  tick = "load {low}\nadd {step}\nstore {low}\njump_nonzero kept"
  work = match rng.below(6) {
    0 => "{tick}\nload {high}\nadd 1\nstore {high}"
    1 => "{tick}\njump start"
    2 => "{tick}\nreceive\nswap"
    3 => "{tick}\n{one_of(edit rng, ["stop", "listen", "wait"])}"
    4 => "load page\nadd 1\nstore page\nbytes 4 0xff\npage: bytes 0x10"
    else => "point {low}\ncount 40\nbump: load_x\nadd {step}\nstore_x\ninc_x\nrepeat bump"
  }

  "{work}\nkept: set 0\nadd 0"
}

// It's clear of the code and the stack, and often just before a round number.
fn any_address(edit rng: Rng) -> Int {
  rng.between(1, 62) * 0x400 - rng.below(if rng.chance(0.5) { 4 } else { 0x100 })
}
