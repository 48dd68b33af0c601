// A byte's transfer as a whole, so that the ports can be read after any pulse without stepping
// through the earlier ones. proved.stet shows that this agrees with model/serial.stet.

must not panic

import ./ports { Port, PulseCount }

// The listener offered `answer`, and took part in the first `answered` pulses.
pub data Transfer { sent: u8, answer: u8 = 0, answered: PulseCount = 0 }

// The bits that the sender shifts in. With nobody there, the line floats high.
pub fn Transfer.heard(self) -> u8 { @answer | u8(u32(0xff) >> @answered) }

pub fn Transfer.sender_after(self, pulses: PulseCount) -> Port {
  // It's done only if all eight bits were swapped, and then it has the listener's byte.
  claim (result.mode == :done) == (pulses == 8 and @answered == 8)
  claim if result.mode == :done { result.register == @answer }

  Port {
    mode: if pulses < 8 { :sending } else if @answered == 8 { :done } else { :unanswered },
    offered: @sent,
    register: shifted(@sent, @heard(), pulses),
    pulses,
  }
}

// A listener that has left is shown as it was after its last pulse.
pub fn Transfer.listener_after(self, pulses: PulseCount) -> Port {
  // It's done only if the sender is, and then it has the sender's byte.
  claim (result.mode == :done) == (pulses == 8 and @answered == 8)
  claim if result.mode == :done { result.register == @sent }

  taken = min(pulses, @answered)
  Port {
    mode: if taken == 0 { :listening } else if taken < 8 { :receiving } else { :done },
    offered: @answer,
    register: shifted(@answer, @sent, taken),
    pulses: taken,
  }
}

// What's left of a port's transfer once the cable has come out.
pub fn pulled(was: Port) -> Port {
  if was.is_busy() { Port { ..was, mode: :pulled } } else { was }
}

fn shifted(own: u8, incoming: u8, pulses: PulseCount) -> u8 {
  u8.wrap((((u32(own) << 8) | u32(incoming)) << pulses) >> 8)
}
