// Rules about whole transfers, each as a function that makes the calls. The package's users can't
// import this file.
import ./engine/line { Line }
import ./engine/lookahead { Hints, lookahead_is_safe, port_at, tells_done, view_of }
import ./engine/timing { Cycle }
import ./hardware/cpu { View }
import ./hardware/ports { Command, PulseCount, Side, done_code }
import ./hardware/transfer { Transfer, pulled }
import ./model/serial { Serial }

// Whatever came before, a send and a listen that nothing interrupts swap their bytes.
pub fn swap_bytes(edit serial: Serial, sender: Side, sent: u8, answer: u8) {
  require serial.is_plugged_in, serial.ports.all(each_port => each_port.mode != :sending)

  claim never panics
  claim serial.port(sender).mode == :done and serial.port(sender).register == answer
  claim serial.port(sender.other()).mode == :done and serial.port(sender.other()).register == sent

  serial.obey(sender.other(), :listen(answer))
  serial.obey(sender, :send(sent))
  for count in 0..8 {
    invariant serial.port(sender).offered == sent and serial.port(sender.other()).offered == answer
    invariant serial.port(sender).pulses == count
    invariant serial.port(sender).mode == if count < 8 { :sending } else { :done }
    invariant serial.port(sender.other()).mode
      == if count == 0 { :listening } else if count < 8 { :receiving } else { :done }
    invariant if count == 8 {
      serial.port(sender).register == answer and serial.port(sender.other()).register == sent
    }

    _ = serial.pulse(sender)
  }
}

// Everything that can happen to a port, apart from its own program's command or its own reset.
pub type Happening = unplug | plug_in | pulse(Side) | other_commands(Command) | other_resets

// Once the cable is pulled on a byte, nothing can make that byte count as done.
pub fn pull_then_carry_on(edit serial: Serial, side: Side, happenings: [Happening]) {
  require serial.port(side).is_busy()

  claim serial.port(side).mode == :pulled

  serial.unplug()
  for happening in happenings {
    invariant serial.port(side).mode == :pulled

    match happening {
      :unplug => serial.unplug()
      :plug_in => serial.plug_in()
      :pulse(sender) => if serial.port(sender).mode == :sending { _ = serial.pulse(sender) }
      :other_commands(command) => serial.obey(side.other(), command)
      :other_resets => serial.reset(side.other())
    }
  }
}

// The engine reads the ports from a Transfer. That gives what the shift registers do, at any pulse
// and whenever the listener leaves, and so does a pull at that point.
pub fn step_through(
  edit serial: Serial,
  sender: Side,
  whole: Transfer,
  pulses: PulseCount,
  is_pulled: Bool,
) {
  require serial.is_plugged_in, serial.ports.all(each_port => each_port.mode != :sending)

  claim never panics
  claim serial.port(sender)
    == if is_pulled { pulled(whole.sender_after(pulses)) } else { whole.sender_after(pulses) }
  claim if pulses <= whole.answered {
    serial.port(sender.other())
      == if is_pulled { pulled(whole.listener_after(pulses)) } else { whole.listener_after(pulses) }
  }

  serial.obey(sender.other(), :listen(whole.answer))
  serial.obey(sender, :send(whole.sent))
  for count in 0..pulses {
    invariant is_after(serial, sender, whole, count)

    pulse_once(edit serial, sender, whole, count)
  }

  if is_pulled { serial.unplug() }
}

fn pulse_once(edit serial: Serial, sender: Side, whole: Transfer, count: PulseCount) {
  require count < 8, is_after(serial, sender, whole, count)

  claim never panics
  claim is_after(serial, sender, whole, count + 1)

  prove whole.sender_after(count + 1).register
    == (whole.sender_after(count).register <<% 1)
      | u8(count >= whole.answered or whole.listener_after(count).register >= 0x80) by bits
  prove count >= whole.answered
    or whole.listener_after(count + 1).register
      == (whole.listener_after(count).register <<% 1)
        | u8(whole.sender_after(count).register >= 0x80) by bits

  if count == whole.answered { serial.obey(sender.other(), :stop) }
  _ = serial.pulse(sender)
}

fn is_after(serial: Serial, sender: Side, whole: Transfer, count: PulseCount) -> Bool {
  far = serial.port(sender.other())
  serial.port(sender) == whole.sender_after(count)
    and if count <= whole.answered { far == whole.listener_after(count) } else { far.mode == :idle }
}

// The rest are about the engine's lines, from which a run's programs read their ports.

// Whatever came before, a listen that's in time for a send's first pulse swaps bytes with it,
// unless the cable is out at some time from either command to the last pulse. Then neither is told
// that it's done. It returns what the sender and the listener can read.
pub fn offer_bytes(
  edit sender: Line,
  edit listener: Line,
  send_at: Cycle,
  listen_at: Cycle,
  sent: u8,
  answer: u8,
) -> (View, View) {
  spec clock = old sender.timing
  spec last_pulse = send_at + 8 * clock.cycles_per_pulse
  spec is_interrupted = clock.outages.any(
    outage => outage.from.here <= last_pulse
      and (outage.until.here > send_at or outage.until.there > listen_at)
  )

  proved require sender.timing.faces(listener.timing), listener.timing.faces(sender.timing)
  proved require max(sender.position, sender.sending_until) <= send_at < sender.timing.end()
  proved require max(listener.position, listener.sending_until) <= listen_at < listener.timing.end()
  proved require sender.timing.converter.after(sender.sending_until)
    <= listen_at
    < sender.timing.converter.after(send_at + sender.timing.cycles_per_pulse)

  claim if is_interrupted {
    result.0.status.value != done_code and result.1.status.value != done_code
  } else {
    tells_done(result.0, last_pulse, answer)
      and tells_done(result.1, clock.converter.after(last_pulse), sent)
  }

  var hints = Hints {}
  sender.obey(send_at, :send(sent))
  listener.obey(listen_at, :listen(answer))
  proof {
    // The new send and the new listen can't have any partner but each other.
    prove every send in old sender.sends { send.open_until <= listen_at }
    prove every at in 0..(old listener.listens).size { listener.listens[at].until <= listen_at }
    prove is_interrupted
      == (sender.cut() <= last_pulse or clock.plugged_in(sender.outage).there > listen_at)
    prove if not is_interrupted {
      listener.outage == sender.outage and listen_at < listener.cut()
    }

    prove if sender.task is :sending and listener.task is :listening {
      listener.last_listen().completes(sender.last_send()) == not is_interrupted
    }
  }

  (view_of(sender, listener, edit hints), view_of(listener, sender, edit hints))
}

// What a program can read from a view is what its port holds in that cycle.
pub fn view_shows_port(near: Line, far: Line, cycle: Cycle) -> Bool {
  proved require near.timing.faces(far.timing), cycle < near.timing.end()

  claim result

  var hints = Hints {}
  view = view_of(near, far, edit hints)
  (now, _) = port_at(near, far, cycle, edit hints)

  // These are the cases.
  prove now.is_busy() == (cycle < view.status.from) by { cases near.task }
  prove if near.task is :listening
      and far.send_at(near.last_listen().from) is some(send)
      and cycle >= near.cut() {
    far.pulses_before(send, near.timing.converter.after(cycle)) == far.pulses_before(send, send.cut)
  }

  view.register.from == view.status.from
    and if cycle < view.status.from {
      now.is_busy()
    } else {
      not now.is_busy()
        and (now.mode.code, now.register) == (view.status.value, view.register.value)
    }
}

// This is why one handheld can run ahead. Whatever command the other gives next, and whenever, it
// changes no read that wasn't in doubt, and puts nothing more in doubt.
pub fn command_from_behind(
  near: Line,
  edit far: Line,
  at: Cycle,
  command: Command,
  cycle: Cycle,
) -> Bool {
  proved require near.timing.faces(far.timing), far.timing.faces(near.timing)
  proved require far.position <= at < far.timing.end(), cycle < near.timing.end()

  claim result

  var hints = Hints {}
  is_asleep = far.is_waiting and port_at(far, near, at, edit hints).0.is_busy()
  if is_asleep { return true }

  (view, before) = (view_of(near, far, edit hints), port_at(near, far, cycle, edit hints).0)
  far.obey(at, command)
  (next_view, after) = (view_of(near, far, edit hints), port_at(near, far, cycle, edit hints).0)
  proof lookahead_is_safe(near, old far, far, cycle)
  (cycle >= view.status.until or after.mode.code == before.mode.code)
    and (cycle >= view.register.until or after.register == before.register)
    and next_view.status.until >= view.status.until
    and next_view.register.until >= view.register.until
}
