// The setups that tests and benchmarks share.

import cablelink { Handheld, Pull, Setup }
import ../assembler { assemble }

// Clocks of about 4.19 MHz that drift apart, with 512 cycles a pulse.
pub fn drifting_pair(left: Str, right: Str = "halt") -> Setup {
  Setup {
    left: Handheld { program: assemble(left), hertz: 4_194_304 },
    right: Handheld { program: assemble(right), hertz: 4_190_000 },
  }
}

// A cycle is a microsecond on both sides and a pulse is ten, so times are easy to work out by hand.
pub fn megahertz_pair(left: Str, right: Str = "halt") -> Setup {
  Setup {
    left: Handheld { program: assemble(left), hertz: 1_000_000 },
    right: Handheld { program: assemble(right), hertz: 1_000_000 },
    cycles_per_pulse: 10,
  }
}

// Any bytes as programs, with the quickest pulses and clocks that nearly tie.
pub fn raw_pair(left: [u8], right: [u8]) -> Setup {
  Setup {
    left: Handheld { program: copy left, hertz: 1_000_000 },
    right: Handheld { program: copy right, hertz: 1_000_001 },
    cycles_per_pulse: 1,
  }
}

// Left sends and right listens, without a break. `meanwhile` is how each waits for its byte.
pub fn talkers(meanwhile: Str = "wait") -> Setup {
  drifting_pair(talker("send", meanwhile), talker("listen", meanwhile))
}

fn talker(command: Str, meanwhile: Str) -> Text {
  "top: add 7\n{command}\n{meanwhile}\nreceive\njump top"
}

// The same setup, with the cable out for good.
pub fn unplugged(setup: Setup) -> Setup { Setup { ..setup, pulls: [Pull { at: 0s }] } }
