// What follows from the way that a line keeps its records.

part of line

// Each pull is over before both the send and the listen, or else it comes after the last pulse.
pub proof fn no_pull_interrupts(timing: Timing, send: Send, listen: Listen, at: Size) {
  require send.is_timed_by(timing), listen.completes(send), at < timing.outages.size

  spec outage = timing.outages[at]
  claim (outage.until.here <= send.first - timing.gap and outage.until.there <= listen.from)
    or (outage.from.here > send.last and outage.from.there >= send.done_at)

  if at < send.outage {
    prove outage.until.is_by(timing.plugged_in(send.outage))
  } else {
    prove timing.outages[send.outage].from.is_by(outage.from)
  }
}

// A listener and the send that it joins are cut by the same pull.
pub proof fn share_an_outage(near: Line, far: Line, send: Send) {
  require near.timing.faces(far.timing), near.task is :listening
  require send.is_timed_by(far.timing), send.is_open_at(near.last_listen().from)

  claim send.outage == near.outage

  outages = near.timing.outages
  if send.outage < near.outage {
    prove outages[send.outage].from.is_by(outages[near.outage - 1].until)
  } else if send.outage > near.outage {
    prove outages[near.outage].from.is_by(outages[send.outage - 1].until)
  }
}

// A command outside a send's opening gives it no new listener, and can only end the one that it
// has.
pub proof fn partner_after(before: Line, after: Line, send: Send) {
  require after.follows(before)
  require after.position < max(before.sending_until, send.open_from)
    or max(after.position, send.open_from) >= send.open_until

  claim match before.partner_of(send) {
    some(listen) => after.partner_of(send) == listen.ended_by(after.position)
      and (listen.until == never_cycle or listen.until <= after.position)
    none => after.partner_of(send) is none
  }

  if before.partner_of(send) is some(listen) {
    at = before.listens.find(listen) else 0
    prove after.listens[at] == listen.ended_by(after.position)
    prove after.listens[at].joins(send)
  } else if after.partner_of(send) is some(listen) {
    at = after.listens.find(listen) else 0
    prove at < before.listens.size and before.listens[at].joins(send)
  }
}

// A listen keeps the send that it has joined, and can only gain one that's given now.
pub proof fn send_after(before: Line, after: Line, cycle: Int) {
  require after.follows(before)

  claim after.send_at(cycle) == before.send_at(cycle)
    or (before.send_at(cycle) is none
      and after.position >= before.sending_until
      and after.send_at(cycle)?.first == after.position + after.timing.gap)

  if before.send_at(cycle) is some(send) {
    prove after.sends[before.sends.find(send) else 0] == send
  } else if after.send_at(cycle) is some(send) {
    at = after.sends.find(send) else 0
    prove at >= before.sends.size or before.sends[at] == send
  }
}
