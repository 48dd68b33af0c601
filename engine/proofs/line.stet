// What follows from the way that a line keeps its records.

part of line

// Each pull is over before both the send and the listen, or else it comes after the last pulse.
pub proof fn no_pull_interrupts(timing: Timing, send: Send, listen: Listen, at: Size) {
  require send.is_timed_by(timing), listen.completes(send), at < timing.outages.size

  spec outage = timing.outages[at]
  claim (outage.until.here <= send.first - timing.cycles_per_pulse
      and outage.until.there <= listen.from)
    or (outage.from.here > send.last and outage.from.there >= send.done_at)
}

// A listener and the send that it joins are cut by the same pull.
pub proof fn share_an_outage(near: Line, far: Line, send: Send) {
  require near.timing.faces(far.timing), near.task is :listening
  require send.is_timed_by(far.timing), send.is_open_at(near.last_listen().from)

  claim send.outage == near.outage
}

// A command outside a send's opening gives it no new listener, and can only end the one that it
// has.
pub proof fn partner_after(before: Line, after: Line, send: Send) {
  require after.follows(before)
  require after.position < max(before.sending_until, send.open_from)
    or max(after.position, send.open_from) >= send.open_until

  claim match before.partner_of(send) {
    some(listen) => after.partner_of(send) == listen.ended_by(after.position)
      and (listen.until == never_cycle or listen.until <= after.position)
    none => after.partner_of(send) is none
  }
}

// A listen keeps the send that it has joined, and can only gain one that's given now.
pub proof fn send_after(before: Line, after: Line, cycle: Cycle) {
  require after.follows(before)

  claim after.send_at(cycle) == before.send_at(cycle)
    or (before.send_at(cycle) is none
      and after.position >= before.sending_until
      and after.send_at(cycle)?.first == after.position + after.timing.cycles_per_pulse)
}
