// The two serial ports: what a program can tell one to do, and the state that it can be in.

must not panic

pub type Side = left | right

pub fn Side.other(self) -> Side {
  if self == :left { :right } else { :left }
}

// What a port is doing, or how its last transfer ended. `code` is what a program reads.
pub table Mode | code: u8 {
  done         | 0
  idle         | 1
  listening    | 2
  receiving    | 2
  sending      | 2
  unanswered   | 3
  pulled       | 4
}

pub const done_code: u8 = 0
pub const busy_code: u8 = 2

pub type Command = send(u8) | listen(u8) | stop

pub type PulseCount = Int where 0 <= it <= 8

// `offered` is the byte that the program gave, and `pulses` counts the shifts since then.
pub data Port { mode: Mode = :idle, offered: u8 = 0, register: u8 = 0, pulses: PulseCount = 0 }

pub fn Port.is_busy(self) -> Bool { @mode.code == busy_code }
