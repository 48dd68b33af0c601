// Conservative lookahead: what the handheld that's running can know about its port.
//
// It assumes that the other gives no more commands, and works out the first cycle in which a
// command could make that wrong. Until then, it's the truth.

import ./line { Line, Listen, Send, listen_for, never_cycle }
import ../hardware/cpu { Reading, View }
import ../hardware/serial { Port }
import ../hardware/transfer { Transfer, pulled }

// All that can be read until the next command, apart from the register of a busy port.
pub inline fn view_of(edit near: Line, edit far: Line) -> View {
  match near.task {
    :settled(final) => view_ending(final, 0, Doubts {})
    :sending => {
      send = near.sends[near.sends.size - 1]
      partner = listen_for(send, far.listens, edit far.next_listen)
      transfer = near.transfer(far, send, partner)
      doubts = sender_doubts(edit near, far, send, partner)
      if send.last < send.cut {
        return view_ending(transfer.sender_after(8), send.last, doubts)
      }

      view_ending(
        pulled(transfer.sender_after(near.pulses_before(send, send.cut))),
        send.cut,
        doubts,
      )
    }
    :listening => {
      listen = near.listens[near.listens.size - 1]
      if far.send_open_at(listen.from) is some(send) {
        // A sender ignores commands, so there's no doubt.
        transfer = joined(send, listen)
        if send.last < send.cut {
          return view_ending(transfer.listener_after(8), send.done_at, Doubts {})
        }

        view_ending(
          pulled(transfer.listener_after(far.pulses_before(send, send.cut))),
          near.cut(),
          Doubts {},
        )
      } else {
        view_ending(pulled(unjoined(listen)), near.cut(), listener_doubts(edit near, far, listen))
      }
    }
  }
}

// The register in `cycle`, which holds until the next pulse. `sure_until` is when it's in doubt.
pub fn register_at(edit near: Line, edit far: Line, cycle: Int, sure_until: Int) -> Reading {
  (now, next_pulse) = port_at(edit near, edit far, cycle)
  Reading {
    value: now.register,
    until: if now.is_busy() { min(next_pulse, sure_until) } else { sure_until },
  }
}

// The port as an instruction in `cycle` finds it, and the cycle of its next pulse. At the end of
// the run, it's the port's final state.
pub fn port_at(edit near: Line, edit far: Line, cycle: Int) -> (Port, Int) {
  (uncut, next_pulse) = match near.task {
    :settled(final) => (final, never_cycle)
    :sending => {
      send = near.sends[near.sends.size - 1]
      partner = listen_for(send, far.listens, edit far.next_listen)
      transfer = near.transfer(far, send, partner)
      pulses = near.pulses_before(send, cycle + 1)
      (transfer.sender_after(pulses), send.first + pulses * near.gap)
    }
    :listening => {
      listen = near.listens[near.listens.size - 1]
      if far.send_open_at(listen.from) is some(send) {
        pulses = far.pulses_before(send, near.cycle_there(cycle))
        (
          joined(send, listen).listener_after(pulses),
          far.cycle_there(send.first + pulses * far.gap),
        )
      } else {
        (unjoined(listen), never_cycle)
      }
    }
  }

  (if cycle >= near.cut() { pulled(uncut) } else { uncut }, next_pulse)
}

fn joined(send: Send, listen: Listen) -> Transfer {
  Transfer { sent: send.byte, answer: listen.byte, answered: 8 }
}

fn unjoined(listen: Listen) -> Port {
  Port { mode: :listening, offered: listen.byte, register: listen.byte }
}

// The first cycles in which the other handheld could change what a read returns.
data Doubts { status: Int = never_cycle, register: Int = never_cycle }

inline fn view_ending(final: Port, from: Int, doubts: Doubts) -> View {
  View {
    status: Reading { value: final.mode.code, from, until: doubts.status },
    register: Reading { value: final.register, from, until: doubts.register },
  }
}

// The first of the other's cycles in which it could start or drop a transfer. It's held while it's
// sending, while it's asleep on a busy port, and while the cable is out.
inline fn other_free_from(edit near: Line, far: Line) -> Int {
  var held_until = far.sending_until
  if far.is_waiting and far.task is :listening {
    send = near.send_open_at(far.listens[far.listens.size - 1].from)
    held_until = min(send?.done_at else never_cycle, far.cut())
  }

  max(max(far.position, near.plugged_in_at), held_until)
}

// The other could send as soon as it's free. A listener's register would change at the first pulse,
// but its status not until the eighth. A pull ends the doubt about any pulse that comes after it.
inline fn listener_doubts(edit near: Line, far: Line, listen: Listen) -> Doubts {
  first = max(other_free_from(edit near, far) + far.gap, near.cycle_there(listen.from))
  (last, cut) = (first + 7 * Int(far.gap), far.outages[near.outage].from)
  Doubts {
    status: if last < cut { far.cycle_there(last) } else { never_cycle },
    register: if first < cut { far.cycle_there(first) } else { never_cycle },
  }
}

// The other could join before the first pulse, or leave after it. Either way, a sender stays busy
// until the eighth.
inline fn sender_doubts(edit near: Line, far: Line, send: Send, partner: Listen?) -> Doubts {
  free_from = other_free_from(edit near, far)
  var register = send.first
  if max(free_from, send.open_from) >= send.open_until {
    listen = partner else return Doubts {}
    if listen.until != never_cycle or free_from >= send.done_at { return Doubts {} }

    // The line floats high, so leaving doesn't show until the other would have sent a 0.
    pulses = near.pulses_before(send, far.cycle_there(free_from))
    sure_pulses = pulses + (~u8.wrap(u32(listen.byte) << pulses)).leading_zeros()
    register = if sure_pulses < 8 { send.first + sure_pulses * near.gap } else { never_cycle }
  }

  Doubts {
    status: if send.last < send.cut { send.last } else { never_cycle },
    register: if register < send.cut { register } else { never_cycle },
  }
}
