// A model of the two shift registers and the cable, for proofs and tests. No run uses it: the
// engine works out whole bytes by hardware/transfer.stet, and must never share this code.
//
// Nothing here knows about time. The caller says what happens next, and the claims hold for every
// order that it could choose.

must not panic

import ../hardware/ports { Command, Mode, Port, PulseCount, Side }

// The bits that crossed in one pulse. `answer` is none if the other port wasn't taking part.
pub data Bits { sent: Bool, answer: Bool? }

pub type Serial {
  pub readonly ports: [Port; 2] = [Port {}; 2],
  pub readonly is_plugged_in: Bool = true,
}
  claim is_in_step(@ports[0], @ports[1]) and is_in_step(@ports[1], @ports[0])
  claim @is_plugged_in or not (@ports[0].is_busy() or @ports[1].is_busy())

pub fn Serial.new() -> Serial { Serial {} }

pub fn Serial.port(self, side: Side) -> Port { @ports[Int(side)] }

// A port that's sending ignores commands. Any other drops what it was doing, even in mid-byte.
pub fn Serial.obey(edit self, side: Side, command: Command) {
  claim @port(side.other()) == (old self).port(side.other())
  claim @port(side).mode != :done
  claim if (old self).port(side).mode == :sending {
    @port(side) == (old self).port(side)
  } else if command is :send(byte) | :listen(byte) {
    @port(side).offered == byte
  }

  if @port(side).mode == :sending { return }

  (mode, byte) = match command {
    :send(byte) => (if @is_plugged_in { Mode.sending } else { :pulled }, byte)
    :listen(byte) => (if @is_plugged_in { Mode.listening } else { :pulled }, byte)
    :stop => (Mode.idle, u8(0))
  }

  @ports[Int(side)] = Port { mode, offered: byte, register: byte }
}

// Shifts the sender's register by one bit, and the other's too if it's taking part. A listener can
// only join at the first pulse. With nobody there, the line floats high.
pub fn Serial.pulse(edit self, sender: Side) -> Bits {
  require @port(sender).mode == :sending

  // Both are told that it's done or neither is, and then each has the byte that the other offered.
  claim (@port(sender).mode == :done)
    == (@port(sender.other()).mode == :done and (old self).port(sender.other()).mode != :done)
  claim if @port(sender).mode == :done {
    @port(sender).register == (old self).port(sender.other()).offered
      and @port(sender.other()).register == (old self).port(sender).offered
  }

  claim every side: Side { @port(side).offered == (old self).port(side).offered }

  var near = @port(sender), far = @port(sender.other())
  is_answered = far.mode == :receiving or (far.mode == :listening and near.pulses == 0)
  bits = Bits {
    sent: near.register >= 0x80,
    answer: if is_answered { far.register >= 0x80 } else { none },
  }

  shift_in(edit near, bits.answer else true)
  if is_answered {
    shift_in(edit far, bits.sent)
    far.mode = if far.pulses == 8 { :done } else { :receiving }
  }

  if near.pulses == 8 {
    near.mode = if is_answered { :done } else { :unanswered }
  }

  @ports = if sender == :left { [near, far] } else { [far, near] }
  bits
}

fn shift_in(edit shifter: Port, bit: Bool) {
  require shifter.pulses < 8

  shifter.register = (shifter.register <<% 1) | u8(bit)
  shifter.pulses += 1
}

// Both ports sense a pull at once. Their registers keep whatever had been shifted so far.
pub fn Serial.unplug(edit self) {
  claim every side: Side { @port(side).register == (old self).port(side).register }
  claim every side: Side {
    @port(side).mode
      == if (old self).port(side).is_busy() { :pulled } else { (old self).port(side).mode }
  }

  for at in 0..2 {
    if @ports[at].is_busy() { @ports[at].mode = :pulled }
  }

  @is_plugged_in = false
}

pub fn Serial.plug_in(edit self) {
  claim @ports == old @ports

  @is_plugged_in = true
}

// Clears a port, even in mid-byte. A listener that has had some of its bits senses that as a pull.
pub fn Serial.reset(edit self, side: Side) {
  spec far = (old self).port(side.other())
  claim @port(side) == Port {} and @is_plugged_in == old @is_plugged_in
  claim @port(side.other())
    == if far.mode == :receiving { Port { ..far, mode: :pulled } } else { far }

  @ports[Int(side)] = Port {}
  if @ports[Int(side.other())].mode == :receiving { @ports[Int(side.other())].mode = :pulled }
}

// What holds of one port, given the one at the other end.
spec fn is_in_step(near: Port, far: Port) -> Bool {
  match near.mode {
    :listening => near.pulses == 0 and near.register == near.offered
    :sending => near.pulses < 8 and (near.pulses > 0 or near.register == near.offered)
    :receiving => far.mode == :sending
      and 0 < near.pulses == far.pulses
      and near.register == partly_swapped(near.offered, far.offered, near.pulses)
      and far.register == partly_swapped(far.offered, near.offered, near.pulses)
    :done => near.pulses == 8
    :idle | :unanswered | :pulled => true
  }
}

// The low bits of a register's own byte, followed by the high bits of the other's.
spec fn partly_swapped(own: u8, other: u8, pulses: PulseCount) -> u8 {
  u8.wrap(((u32(own) << 8) | u32(other)) >> (8 - pulses))
}
