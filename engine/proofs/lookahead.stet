// Why a read that isn't in doubt can't be changed by the handheld that's behind.

part of lookahead

// What `port_at`, `view_of` and `other_free_from` give, whatever their hints.
pub spec fn port_of(near: Line, far: Line, cycle: Cycle) -> Port {
  require near.timing.faces(far.timing)

  uncut = match near.task {
    :settled(final) => final
    :sending => {
      send = near.last_send()
      near.transfer(far, send, far.partner_of(send))
        .sender_after(near.pulses_before(send, cycle + 1))
    }
    :listening => if far.send_at(near.last_listen().from) is some(send) {
      joined(send, near.last_listen())
        .listener_after(far.pulses_before(send, near.timing.converter.after(cycle)))
    } else {
      unjoined(near.last_listen())
    }
  }

  if cycle >= near.cut() { pulled(uncut) } else { uncut }
}

pub spec fn doubts_of(near: Line, far: Line) -> Doubts {
  require near.timing.faces(far.timing)

  match near.task {
    :sending => sender_doubts(
      near,
      far,
      near.last_send(),
      far.partner_of(near.last_send()),
      free_cycle(near, far),
    )
    :listening if far.send_at(near.last_listen().from) is none =>
      listener_doubts(near, far, near.last_listen(), free_cycle(near, far))
    else => Doubts {}
  }
}

spec fn free_cycle(near: Line, far: Line) -> Int {
  claim far.position <= result <= never_cycle

  held_until = if far.is_waiting and far.task is :listening {
    min(near.send_at(far.last_listen().from)?.done_at else never_cycle, far.cut())
  } else {
    far.sending_until
  }

  max(max(far.position, near.timing.plugged_in(near.outage).there), held_until)
}

// Whether going from `far` to `next` changes only what was in doubt, and adds no doubt.
pub spec fn is_unsurprising(near: Line, far: Line, next: Line, cycle: Cycle) -> Bool {
  require near.timing.faces(far.timing), near.timing.faces(next.timing)

  (doubts, next_doubts) = (doubts_of(near, far), doubts_of(near, next))
  (before, after) = (port_of(near, far, cycle), port_of(near, next, cycle))
  (cycle >= doubts.status or after.mode.code == before.mode.code)
    and (cycle >= doubts.register or after.register == before.register)
    and next_doubts.status >= doubts.status
    and next_doubts.register >= doubts.register
}

pub proof fn lookahead_is_safe(near: Line, far: Line, next: Line, cycle: Cycle) {
  require near.timing.faces(far.timing), far.timing.faces(near.timing), next.follows(far)
  require next.position < far.timing.end(), cycle < near.timing.end()
  require not (far.is_waiting and port_of(far, near, next.position).is_busy())

  claim is_unsurprising(near, far, next, cycle)

  is_held(near, far, next)
  if near.task is :sending {
    sender_is_safe(near, far, next, cycle)
  } else if near.task is :listening {
    listener_is_safe(near, far, next, cycle)
  }
}

// A command that comes before the other is free is ignored, or is from before the last pull ended.
spec fn respects(near: Line, far: Line, next: Line) -> Bool {
  free_cycle(near, next) >= free_cycle(near, far)
    and (next.position >= free_cycle(near, far)
      or next.position < max(far.sending_until, near.timing.plugged_in(near.outage).there))
}

proof fn is_held(near: Line, far: Line, next: Line) {
  require near.timing.faces(far.timing), far.timing.faces(near.timing), next.follows(far)
  require not (far.is_waiting and port_of(far, near, next.position).is_busy())

  claim respects(near, far, next)
}

proof fn listener_is_safe(near: Line, far: Line, next: Line, cycle: Cycle) {
  require near.timing.faces(far.timing), next.follows(far), respects(near, far, next)
  require near.task is :listening, cycle < near.timing.end()

  claim is_unsurprising(near, far, next, cycle)

  listen = near.last_listen()
  send_after(far, next, listen.from)
  if far.send_at(listen.from) is none and next.send_at(listen.from) is some(send) {
    share_an_outage(near, next, send)

    // The new send was given once the other was free, which is where the doubts count from.
    prove next.position >= free_cycle(near, far)

    doubts = doubts_of(near, far)
    pulses = next.pulses_before(send, near.timing.converter.after(cycle))
    prove cycle >= doubts.register or pulses == 0
    prove cycle >= doubts.status or pulses < 8
  }
}

proof fn sender_is_safe(near: Line, far: Line, next: Line, cycle: Cycle) {
  require near.timing.faces(far.timing), next.follows(far), respects(near, far, next)
  require near.task is :sending, cycle < near.timing.end()

  claim is_unsurprising(near, far, next, cycle)

  (send, free_from, doubts) = (near.last_send(), free_cycle(near, far), doubts_of(near, far))
  pulses = near.pulses_before(send, cycle + 1)
  if max(free_from, send.open_from) < send.open_until {
    // The other could join, so everything from the first pulse on is in doubt.
    prove cycle >= doubts.register or pulses == 0
    prove cycle >= doubts.status or pulses < 8
  } else {
    partner_after(far, next, send)
    if far.partner_of(send) is some(listen) and listen.until == never_cycle {
      // The other leaves, but not before it has answered these.
      prove next.position >= free_from
      prove doubts_of(near, next) == Doubts {}
      if free_from < send.done_at {
        answered = near.pulses_before(send, far.timing.converter.after(free_from))
        transfer = near.transfer(next, send, next.partner_of(send))
        prove transfer.answered >= answered
        prove cycle >= doubts.register
          or pulses <= answered + (~u8.wrap(u32(listen.byte) << answered)).leading_zeros()
        ones_hide_leaving(transfer, answered, pulses)
      }
    }
  }
}

// The line floats high, so a listener's ones look the same whether or not it's still there.
proof fn ones_hide_leaving(transfer: Transfer, answered: PulseCount, pulses: PulseCount) {
  claim if answered <= transfer.answered
      and pulses <= answered + (~u8.wrap(u32(transfer.answer) << answered)).leading_zeros() {
    transfer.sender_after(pulses).register
      == Transfer { ..transfer, answered: 8 }.sender_after(pulses).register
  } by bits
}
