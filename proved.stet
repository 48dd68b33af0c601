// Rules about whole transfers, each as a function that makes the calls. The package's users can't
// import this file.
import ./hardware/serial { Command, Serial, Side }

// Whatever came before, a send and a listen that nothing interrupts swap their bytes.
pub fn swap_bytes(edit serial: Serial, sender: Side, sent: u8, answer: u8) {
  require serial.is_plugged_in, serial.ports.all(each_port => each_port.mode != :sending)

  claim never panics
  claim serial.port(sender).mode == :done and serial.port(sender).register == answer
  claim serial.port(sender.other()).mode == :done and serial.port(sender.other()).register == sent

  serial.obey(sender.other(), :listen(answer))
  serial.obey(sender, :send(sent))
  for count in 0..8 {
    invariant serial.port(sender).offered == sent and serial.port(sender.other()).offered == answer
    invariant serial.port(sender).pulses == count
    invariant serial.port(sender).mode == if count < 8 { :sending } else { :done }
    invariant serial.port(sender.other()).mode
      == if count == 0 { :listening } else if count < 8 { :receiving } else { :done }
    invariant if count == 8 {
      serial.port(sender).register == answer and serial.port(sender.other()).register == sent
    }

    _ = serial.pulse(sender)
  }
}

// Everything that can happen to a port, apart from a new command from its own program.
pub type Happening = unplug | plug_in | pulse(Side) | other_commands(Command)

// Once the cable is pulled on a byte, nothing can make that byte count as done.
pub fn pull_then_carry_on(edit serial: Serial, side: Side, happenings: [Happening]) {
  require serial.port(side).is_busy()

  claim serial.port(side).mode == :pulled

  serial.unplug()
  for happening in happenings {
    invariant serial.port(side).mode == :pulled

    match happening {
      :unplug => serial.unplug()
      :plug_in => serial.plug_in()
      :pulse(sender) => if serial.port(sender).mode == :sending { _ = serial.pulse(sender) }
      :other_commands(command) => serial.obey(side.other(), command)
    }
  }
}
