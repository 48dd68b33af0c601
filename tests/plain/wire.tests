import /hardware/timeline { Pull }

// At 1 MHz, left sends 0xc5 in cycle 5 to a listener with 0x3a. Pulses are due at 15, 25, … 85 us.
fn log_of_one_byte(pulls: [Pull]) -> List<Event> {
  timeline = Timeline.new(1_000_000, 999_000, pulls, 1ms)
  var wire = Wire.new(timeline, 10), log = List<Event>()
  wire.obey(timeline, :right, 0, :listen(0x3a))
  wire.obey(timeline, :left, 5, :send(0xc5))
  wire.obey(timeline, :left, 9, :send(0x00))  // This is ignored, and mustn't delay the pulses.
  wire.advance(timeline, timeline.end, event => log.push(event))
  log
}

test "the log has each pulse, and then the swap" {
  log = log_of_one_byte([])
  expect log[0] == :pulse(Pulse { sender: :left, cycle: 15, sent: true, answer: false })
  expect log[7] == :pulse(Pulse { sender: :left, cycle: 85, sent: true, answer: false })
  expect log[8..] == [:swapped(Swap { sender: :left, sent: 0xc5, answer: 0x3a })]
}

test "a pull at the very time of the last pulse cuts the byte off" {
  log = log_of_one_byte([Pull { at: 85us }])
  expect log[7..] == [:unplugged(85us), :cut_off(CutOff { sender: :left, pulses: 7 })]
}

test "a pull just after the last pulse leaves the byte swapped" {
  log = log_of_one_byte([Pull { at: 86us }])
  expect log[8..] == [:swapped(Swap { sender: :left, sent: 0xc5, answer: 0x3a }), :unplugged(86us)]
}

test "a pull that falls between two pulses still cuts the byte off" {
  log = log_of_one_byte([Pull { at: 27us, lasting: 1us }])
  expect log[2..]
    == [:unplugged(27us), :cut_off(CutOff { sender: :left, pulses: 2 }), :plugged_in(28us)]
}
