// Long trading sessions, for the benchmark and the tests. The handhelds swap a block of 200 bytes,
// compute for about 170,000 cycles, and start again, over a cable that's pulled about once a
// second.

import cablelink { Handheld, Pull, PulseCycles, Setup }
import random
import ../assembler { assemble }

// How a program passes the time until its port stops being busy. Both leave the status in the
// flags.
pub table Manner | source: Str {
  sleeping       | "wait"
  polling        | "poll: status\ncompare 2\njump_zero poll\ncompare 0"
}

// The work between blocks comes in several kinds, so that the emulator isn't tuned to one program.
pub table Work | rounds: Int {
  usual        | 19
  chained      | 20
  tangled      | 16
  bitwise      | 8
  irregular    | 23
}

pub fn session(
  manner: Manner,
  work: Work,
  cycles_per_pulse: PulseCycles,
  duration: Duration,
) -> Setup {
  Setup {
    left: Handheld { program: trader("send", manner, work, 1), hertz: 4_194_304 },
    right: Handheld { program: trader("listen", manner, work, 2), hertz: 4_190_000 },
    pulls: pulls_in(duration),
    cycles_per_pulse,
  }
}

// Half are of any length up to 300 ms, and the rest are mostly brief.
fn pulls_in(duration: Duration) -> List<Pull> {
  var rng = random.new(7)
  List.filled_by(duration.seconds(), second => {
    longest = if rng.chance(0.5) { 300_000 } else { 300_000 >> rng.below(16) }
    Pull { at: second * 1s + rng.below(1_000_000) * 1us, lasting: rng.between(5, longest) * 1us }
  })
}

// The outbox is at 0x1000, the inbox at 0x2000, scratch space at 0x3000 and variables at 0x4000.
fn trader(command: Str, manner: Manner, work: Work, seed: u64) -> List<u8> {
  var program = assemble("""
    block:  point 0x2000
            swap_xy
            point 0x1000
            count 200
    offer:  load_x
            {command}
            {manner.source}
            jump_nonzero offer
            receive
            inc_x
            swap_xy
            store_x
            inc_x
            swap_xy
            repeat offer

            set {work.rounds}
            store 0x4000
    round:  call copy
            call checksum
            point 0x2000
            swap_xy
            point 0x3000
            count 200
            call scramble
            load 0x4000
            add 255
            store 0x4000
            jump_nonzero round

            point 0x1000
            swap_xy
            point 0x2000
            call move
            jump block

    copy:   point 0x3000
            swap_xy
            point 0x2000
    move:   count 200
    next:   load_x
            inc_x
            swap_xy
            store_x
            inc_x
            swap_xy
            repeat next
            ret

    checksum:
            point 0x3000
            count 200
    sum:    load_x
            add_b
            swap
            inc_x
            repeat sum
            swap
            store 0x4001
            swap
            ret

    scramble:
            {scramble(work)}
    """) catch e {
    panic("{e}")
  }

  var rng = random.new(seed)
  program.grow_to(0x1000, 0)
  for _ in 0..200 { program.push(u8(rng.below(256))) }
  program
}

const put = "swap_xy\nstore_x\ninc_x\nswap_xy\ninc_x"

// A subroutine that reads `c` bytes from `x`, and writes to `y`.
fn scramble(work: Work) -> Text {
  match work {
    // Each byte is treated on its own, with a key.
    :usual => """
            load_x
            xor_b
            shift_left
            jump_carry odd
            call bump
      odd:  add 59
            {put}
            repeat scramble
            ret
      bump: add 29
            xor_b
            ret
      """

    // Each byte is mixed with the one before.
    :chained => """
            load_x
            xor_b
            shift_left
            jump_carry odd
            call bump
      odd:  {put}
            swap
            repeat scramble
            ret
      bump: add 29
            ret
      """

    // Two running values each feed the other.
    :tangled => """
            load_x
            add_b
            jump_carry odd
            call stir
      odd:  {put}
            swap
            repeat scramble
            ret
      stir: swap
            load 0x4002
            xor_b
            shift_right
            add 71
            store 0x4002
            add_b
            ret
      """

    // A CRC, with a loop over the bits inside a loop that keeps its count in memory.
    :bitwise => """
            set 200
            store 0x4003
      byte: load_x
            xor_b
            count 8
      bit:  shift_left
            jump_carry odd
            add 7
      odd:  repeat bit
            {put}
            swap
            load 0x4003
            add 255
            store 0x4003
            jump_nonzero byte
            ret
      """

    // Only some bytes are written, so `y` moves at no fixed rate.
    :irregular => """
            load_x
            add_b
            compare 100
            jump_carry skip
            call keep
      skip: inc_x
            swap
            repeat scramble
            ret
      keep: swap_xy
            store_x
            inc_x
            swap_xy
            ret
      """
  }
}
