// Plays a live link and the plain one alike, with whatever a user could do between advances.

import cablelink { Event, Link, Pull, Side }
import random { Rng }
import ./cases { Case }
import ./comparisons { compare, compare_items, compare_states }
import ./lockstep
import ../hardware/cpu { Opcode }

pub fn play_both(edit rng: Rng, sample: Case) {
  has_writes = rng.chance(0.5)
  has_resets = has_writes and rng.chance(0.7)
  var link = Link.new(sample.setup), plain = lockstep.Link.new(sample.setup), log = List<Event>()
  stride = sample.duration.micros() / rng.between(2, 30) + 2
  while plain.time < sample.duration {
    for _ in 0..rng.below(4) {
      meddle(edit rng, edit link, edit plain, stride)
      if has_resets and rng.chance(0.3) { reset_any(edit rng, edit link, edit plain) }
    }

    if has_writes and rng.chance(0.4) { write_any(edit rng, edit link, edit plain) }

    step = min(any_time(edit rng, stride), sample.duration - plain.time)
    entries = link.advance(step)
    plain_entries = plain.advance(step)
    compare_items("at {plain.time}, entries", entries, plain_entries)
    compare_links(link, plain)
    log.append(entries)
  }

  if has_writes { return }

  // What each advance told is still so, now that all of the pulls are known.
  whole = cablelink.run(plain.setup(), sample.duration)
  compare_items("against one run, log", log, whole.log)
  compare_states("against one run, left's", link.state(:left), whole.left)
  compare_states("against one run, right's", link.state(:right), whole.right)
}

fn meddle(edit rng: Rng, edit link: Link, edit plain: lockstep.Link, stride: Int) {
  match rng.below(8) {
    0 => {
      at = plain.time + any_time(edit rng, stride)
      pull = Pull { at, lasting: if rng.chance(0.2) { none } else { any_time(edit rng, stride) } }
      link.pull(pull)
      plain.pull(pull)
    }
    1 | 2 => {
      link.plug_in()
      plain.plug_in()
    }
    3 => {
      // The link goes another way for a while, and is then rewound.
      saved = copy link
      link.pull(Pull { at: plain.time + 1us })
      link.write(:left, 0, [0])
      link.reset(:right)
      _ = link.advance(any_time(edit rng, stride))
      link = saved
    }
    else => compare_links(link, plain)
  }
}

fn reset_any(edit rng: Rng, edit link: Link, edit plain: lockstep.Link) {
  side = Side.all[rng.below(2)]
  link.reset(side)
  plain.reset(side)
  compare_links(link, plain)
}

// Most land on the next instruction or in the loop around it. They're opcodes, and often
// ones that use the port.
fn write_any(edit rng: Rng, edit link: Link, edit plain: lockstep.Link) {
  side = Side.all[rng.below(2)]
  registers = plain.state(side).registers
  near = [registers.pc, registers.pc +% u16(rng.below(20)) -% 10, registers.x][rng.below(3)]
  lowest = if rng.chance(0.5) { Opcode.nop } else { Opcode.send }
  bytes = List.filled_by(rng.below(3), _ => u8(rng.between(Int(lowest), Int(Opcode.swap_xy))))
  address = min(Int(near), cablelink.memory_size - bytes.size)
  link.write(side, address, bytes)
  plain.write(side, address, bytes)
}

// Many are tiny, so that they tie with each other.
fn any_time(edit rng: Rng, stride: Int) -> Duration {
  rng.below(if rng.chance(0.4) { 3 } else { stride }) * 1us
}

fn compare_links(link: Link, plain: lockstep.Link) {
  compare("the cable", (link.time(), link.is_plugged_in()), (plain.time, plain.is_plugged_in()))
  for side in Side.all {
    compare_states("at {plain.time}, {side.name}'s", link.state(side), plain.state(side))
  }
}
