// What can be seen on the wire.

import ./ports { PulseCount, Side }

// How many of the sender's cycles there are between pulses.
pub type PulseCycles = u32 where it >= 1

// An entry in the wire log. Each byte's pulses are followed by `swapped`, `unanswered` or
// `cut_off`, unless the run ends first.
pub type Event =
  | pulse(Pulse)
  | swapped(Swap)
  | unanswered(Side)
  | cut_off(CutOff)
  | unplugged(Duration)
  | plugged_in(Duration)

// `cycle` is on the sender's clock. `answer` is none if the other port wasn't taking part.
pub data Pulse { sender: Side, cycle: Int, sent: Bool, answer: Bool? }

pub data Swap { sender: Side, sent: u8, answer: u8 }

pub data CutOff { sender: Side, pulses: PulseCount }
