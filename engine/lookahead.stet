// Conservative lookahead: what the handheld that's running can know about its port.
//
// It assumes that the other gives no more commands, and works out the first cycle in which a
// command could make that wrong. Until then, it's the truth.

must not panic

part proofs/lookahead

import ./line { Line, Listen, Send, partner_after, send_after, share_an_outage }
import ./timing { Cycle, never_cycle }
import ../hardware/cpu { Reading, View }
import ../hardware/ports { Port, PulseCount, done_code }
import ../hardware/transfer { Transfer, pulled }

// Where each search of the lines last ended. They only make the next search quicker.
pub data Hints { own_send: Size = 0, far_send: Size = 0, far_listen: Size = 0 }

// The first of `near`'s cycles that `far` could still affect.
pub spec fn frontier(near: Line, far: Line) -> Int {
  min(far.timing.converter.after(far.position), near.timing.end())
}

// From the cycle `from`, the port says that it's done and holds `byte`.
pub spec fn tells_done(view: View, from: Int, byte: u8) -> Bool {
  (view.status.value, view.status.from, view.register.value, view.register.from)
    == (done_code, from, byte, from)
}

// All that can be read until the next command, apart from the register of a busy port.
pub inline fn view_of(near: Line, far: Line, edit hints: Hints) -> View {
  proved require near.timing.faces(far.timing)

  claim terminates

  // A sender is told that it's done just if a listen completes its send, and gets that one's byte.
  claim if near.task is :sending {
    (result.status.value == done_code)
        == far.listens.any(listen => listen.completes(near.last_send()))
      and every listen in far.listens {
        if listen.completes(near.last_send()) {
          tells_done(result, near.last_send().last, listen.byte)
        }
      }
  }

  // A listener is told so by the same test, at the same pulse.
  claim if near.task is :listening {
    (result.status.value == done_code) == far.sends.any(send => near.last_listen().completes(send))
      and every send in far.sends {
        if near.last_listen().completes(send) { tells_done(result, send.done_at, send.byte) }
      }
  }

  // A busy port is done before the next pull or not at all.
  claim if near.task is not :settled(_) { result.status.from <= near.cut() }

  claim (result.status.until, result.register.until)
    == (doubts_of(near, far).status, doubts_of(near, far).register)

  // There's no doubt about a cycle that the other has got past.
  claim min(result.status.until, result.register.until) >= frontier(near, far)
  claim if near.is_task_past(far) {
    min(result.status.until, result.register.until) == never_cycle
  }

  claim 0 <= result.status.from <= never_cycle and result.register.until <= never_cycle

  match near.task {
    :settled(final) => view_ending(final, 0, Doubts {})
    :sending => {
      send = near.last_send()
      partner = far.listen_for(send, edit hints.far_listen)
      transfer = near.transfer(far, send, partner)
      doubts = sender_doubts(near, far, send, partner, other_free_from(near, far, edit hints))
      if send.last < send.cut {
        return view_ending(transfer.sender_after(8), send.last, doubts)
      }

      view_ending(
        pulled(transfer.sender_after(near.pulses_before(send, send.cut))),
        send.cut,
        doubts,
      )
    }
    :listening => {
      listen = near.last_listen()
      if far.send_open_at(listen.from, edit hints.far_send) is some(send) {
        // A sender ignores commands, so there's no doubt.
        proof share_an_outage(near, far, send)
        transfer = joined(send, listen)
        if send.last < send.cut {
          return view_ending(transfer.listener_after(8), send.done_at, Doubts {})
        }

        view_ending(
          pulled(transfer.listener_after(far.pulses_before(send, send.cut))),
          near.cut(),
          Doubts {},
        )
      } else {
        doubts = listener_doubts(near, far, listen, other_free_from(near, far, edit hints))
        view_ending(pulled(unjoined(listen)), near.cut(), doubts)
      }
    }
  }
}

// The register in `cycle`, which holds until the next pulse. `sure_until` is when it's in doubt.
pub fn register_at(
  near: Line,
  far: Line,
  cycle: Int,
  sure_until: Int,
  edit hints: Hints,
) -> Reading {
  proved require near.timing.faces(far.timing), 0 <= cycle < min(sure_until, near.timing.end())

  claim result.from <= cycle < result.until <= sure_until

  // It's what the port holds for as long as it can be read.
  claim every later in result.from..min(result.until, near.timing.end()) {
    port_of(near, far, later).register == result.value
  }

  (now, next_pulse) = port_at(near, far, cycle, edit hints)
  Reading {
    value: now.register,
    from: cycle,
    until: if now.is_busy() { min(next_pulse, sure_until) } else { sure_until },
  }
}

// The port as an instruction in `cycle` finds it, and the cycle of its next pulse. At the end of
// the stretch, it's what the next one starts from.
pub fn port_at(near: Line, far: Line, cycle: Int, edit hints: Hints) -> (Port, Int) {
  proved require near.timing.faces(far.timing), 0 <= cycle <= near.timing.end()

  claim terminates

  claim result.0 == port_of(near, far, cycle)

  // It says that it's done by the same test as `view_of`, once the last pulse has come.
  claim if near.task is :sending {
    (result.0.mode == :done)
        == (near.last_send().last < min(cycle + 1, near.timing.end())
          and far.listens.any(listen => listen.completes(near.last_send())))
      and every listen in far.listens {
        if result.0.mode == :done and listen.completes(near.last_send()) {
          result.0.register == listen.byte
        }
      }
  }

  claim if near.task is :listening {
    (result.0.mode == :done) == far.sends.any(
      send => near.last_listen().completes(send)
        and send.done_at <= cycle
        and send.last < far.timing.end()
    )
      and every send in far.sends {
        if result.0.mode == :done and near.last_listen().completes(send) {
          result.0.register == send.byte
        }
      }
  }

  claim if near.is_task_past(far) and cycle >= min(near.position, near.timing.end()) {
    not result.0.is_busy()
  }

  claim if result.0.is_busy() and cycle < near.timing.end() { result.1 > cycle }

  // Only a pulse changes the register.
  claim every later in cycle..near.timing.end() {
    if later < result.1 or not result.0.is_busy() {
      port_of(near, far, later).register == result.0.register
    }
  }

  (uncut, next_pulse) = match near.task {
    :settled(final) => (final, never_cycle)
    :sending => {
      send = near.last_send()
      partner = far.listen_for(send, edit hints.far_listen)
      transfer = near.transfer(far, send, partner)
      pulses = near.pulses_before(send, cycle + 1)
      (transfer.sender_after(pulses), send.first + pulses * near.timing.cycles_per_pulse)
    }
    :listening => {
      listen = near.last_listen()
      if far.send_open_at(listen.from, edit hints.far_send) is some(send) {
        proof share_an_outage(near, far, send)
        pulses = far.pulses_before(send, near.timing.cycle_there(cycle))

        // These are the cases of the proof that a task which is past isn't busy.
        prove near.is_task_past(far) == far.is_past(near, send)
        prove if cycle >= min(near.position, near.timing.end()) {
          far.horizon(near) <= near.timing.converter.after(cycle)
        }

        prove near.cut() == far.timing.outages[send.outage].from.there
        (
          joined(send, listen).listener_after(pulses),
          far.timing.cycle_there(send.first + pulses * far.timing.cycles_per_pulse),
        )
      } else {
        (unjoined(listen), never_cycle)
      }
    }
  }

  (if cycle >= near.cut() { pulled(uncut) } else { uncut }, next_pulse)
}

// Keeps the result of a task that's certainly over, so that the log can drop its records.
pub fn settle(edit near: Line, far: Line, edit hints: Hints) {
  proved require near.timing.faces(far.timing)

  claim not near.is_task_past(far)

  // What it keeps is what the port holds, and can no longer be changed.
  claim near.task == old near.task
    or (near.task == :settled(port_of(old near, far, min(near.position, near.timing.end())))
      and doubts_of(old near, far) == Doubts {})

  view = view_of(near, far, edit hints)
  cycle = min(near.position, near.timing.end())
  (now, _) = port_at(near, far, cycle, edit hints)
  if not now.is_busy() and min(view.status.until, view.register.until) == never_cycle {
    near.settle(now)
  }
}

fn joined(send: Send, listen: Listen) -> Transfer {
  Transfer { sent: send.byte, answer: listen.byte, answered: 8 }
}

fn unjoined(listen: Listen) -> Port {
  Port { mode: :listening, offered: listen.byte, register: listen.byte }
}

// The first cycles in which the other handheld could change what a read returns.
pub data Doubts { status: Cycle = never_cycle, register: Cycle = never_cycle }

inline fn view_ending(final: Port, from: Int, doubts: Doubts) -> View {
  View {
    status: Reading { value: final.mode.code, from, until: doubts.status },
    register: Reading { value: final.register, from, until: doubts.register },
  }
}

// The first of the other's cycles in which it could start or drop a transfer. It's held while it's
// sending, while it's asleep on a busy port, and while the cable is out.
inline fn other_free_from(near: Line, far: Line, edit hints: Hints) -> Int {
  proved require near.timing.faces(far.timing)

  claim result == free_cycle(near, far)

  var held_until = far.sending_until
  if far.is_waiting and far.task is :listening {
    send = near.send_open_at(far.last_listen().from, edit hints.own_send)
    held_until = min(send?.done_at else never_cycle, far.cut())
  }

  max(max(far.position, near.timing.plugged_in(near.outage).there), held_until)
}

// The other could send as soon as it's free. A listener's register would change at the first pulse,
// but its status not until the eighth. A pull ends the doubt about any pulse that comes after it.
inline fn listener_doubts(near: Line, far: Line, listen: Listen, free_from: Int) -> Doubts {
  proved require near.timing.faces(far.timing), far.position <= free_from <= never_cycle

  claim min(result.status, result.register) >= frontier(near, far)

  first = max(free_from + far.timing.cycles_per_pulse, near.timing.cycle_there(listen.from))
  (last, cut) =
    (first + 7 * Int(far.timing.cycles_per_pulse), near.timing.outages[near.outage].from.there)
  Doubts {
    status: if last < cut { far.timing.cycle_there(last) } else { never_cycle },
    register: if first < cut { far.timing.cycle_there(first) } else { never_cycle },
  }
}

// The other could join before the first pulse, or leave after it. Either way, a sender stays busy
// until the eighth.
inline fn sender_doubts(
  near: Line,
  far: Line,
  send: Send,
  partner: Listen?,
  free_from: Int,
) -> Doubts {
  proved require near.timing.faces(far.timing), far.position <= free_from <= never_cycle
  proved require send.is_timed_by(near.timing)

  claim if near.is_past(far, send) { result == Doubts {} }
  claim min(result.status, result.register) >= frontier(near, far)

  var register = send.first
  if max(free_from, send.open_from) >= send.open_until {
    listen = partner else return Doubts {}
    if listen.until != never_cycle or free_from >= send.done_at { return Doubts {} }

    // The line floats high, so leaving doesn't show until the other would have sent a 0.
    pulses = near.pulses_before(send, far.timing.cycle_there(free_from))
    sure_pulses = pulses + (~u8.wrap(u32(listen.byte) << pulses)).leading_zeros()
    register = if sure_pulses < 8 {
      send.first + sure_pulses * near.timing.cycles_per_pulse
    } else {
      never_cycle
    }
  }

  Doubts {
    status: if send.last < send.cut { send.last } else { never_cycle },
    register: if register < send.cut { register } else { never_cycle },
  }
}
