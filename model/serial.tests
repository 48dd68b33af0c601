fn started(sender: Side, sent: u8, answer: u8) -> Serial {
  var serial = Serial.new()
  serial.obey(sender, :send(sent))
  serial.obey(sender.other(), :listen(answer))
  serial
}

fn Serial.pulse_times(edit self, sender: Side, count: Int) {
  for _ in 0..count { _ = @pulse(sender) }
}

fn Serial.modes(self) -> (Mode, Mode) { (@port(:left).mode, @port(:right).mode) }

fn Serial.registers(self) -> (u8, u8) { (@port(:left).register, @port(:right).register) }

test "each pulse swaps one bit, highest first" {
  var serial = started(:left, 0xa5, 0x3c)
  expect serial.pulse(:left) == Bits { sent: true, answer: false }
  expect serial.registers() == (0x4a, 0x79)

  serial.pulse_times(:left, 3)
  expect serial.registers() == (0x53, 0xca) and serial.modes() == (:sending, :receiving)

  serial.pulse_times(:left, 4)
  expect serial.registers() == (0x3c, 0xa5) and serial.modes() == (:done, :done)
}

test "a listener that comes after the first pulse waits for the next byte" {
  var serial = Serial.new()
  serial.obey(:right, :send(0x12))
  expect serial.pulse(:right) == Bits { sent: false, answer: none }

  serial.obey(:left, :listen(0x34))
  serial.pulse_times(:right, 7)
  expect serial.registers() == (0x34, 0xff) and serial.modes() == (:listening, :unanswered)
}

test "a listener that starts again in mid-byte leaves the sender unanswered" {
  var serial = started(:left, 0x12, 0x00)
  serial.pulse_times(:left, 7)
  serial.obey(:right, :listen(0x00))
  serial.pulse_times(:left, 1)
  expect serial.registers() == (0x01, 0x00) and serial.modes() == (:unanswered, :listening)
}

test "a sender ignores commands" {
  var serial = started(:left, 0x12, 0x34)
  serial.obey(:left, each(:send(1), :listen(2), :stop))
  expect serial == started(:left, 0x12, 0x34)
}

test "a pull ends the transfer, even if the cable goes straight back in" {
  var serial = started(:left, 0x12, 0x34)
  serial.pulse_times(:left, each(0..8))
  serial.unplug()
  serial.plug_in()
  expect serial.modes() == (:pulled, :pulled)
}

test "nothing starts while the cable is out" {
  var serial = Serial.new()
  serial.unplug()
  serial.obey(:left, :send(0x12))
  serial.obey(:right, :listen(0x34))
  expect serial.modes() == (:pulled, :pulled)
}
