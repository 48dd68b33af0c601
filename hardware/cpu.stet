// The handheld's processor. An instruction takes one cycle for each of its bytes, and does all of
// its work in the first of them.

import ./serial { Command, busy_code }

pub const memory_size = 1 << 16

pub type Memory = [u8; memory_size]

// A run is at most this many cycles, which leaves room to count past its end.
pub const max_cycles = 1 << 62

// An opcode's byte is its position here. An operand of two bytes has the low one first.
pub table Opcode | operand_size: Int {
  halt           | 0
  nop            | 0
  set            | 1
  load           | 2
  store          | 2
  point          | 2
  load_x         | 0
  store_x        | 0
  inc_x          | 0
  swap           | 0
  add            | 1
  compare        | 1
  add_b          | 0
  sub_b          | 0
  and_b          | 0
  or_b           | 0
  xor_b          | 0
  shift_left     | 0
  shift_right    | 0
  count          | 1
  repeat         | 2
  jump           | 2
  jump_zero      | 2
  jump_nonzero   | 2
  jump_carry     | 2
  call           | 2
  ret            | 0
  send           | 0
  listen         | 0
  stop           | 0
  status         | 0
  wait           | 0
  receive        | 0
  swap_xy        | 0
}

pub data Registers {
  a: u8 = 0,
  b: u8 = 0,
  c: u8 = 0,
  x: u16 = 0,
  y: u16 = 0,
  sp: u16 = 0,
  pc: u16 = 0,
  is_zero: Bool = false,
  has_carry: Bool = false,
}

// A handheld crashes on a byte that isn't an opcode.
pub type Activity = running | halted | crashed

// `cycle` is when the instruction at `registers.pc` starts, or when it halted or crashed. `changes`
// goes up whenever memory changes, so that a loop that gets nowhere can be recognized.
pub data Cpu {
  registers: Registers = Registers {},
  memory: Box<Memory>,
  cycle: Int = 0,
  activity: Activity = :running,
  changes: u64 = 0,
}

pub fn Cpu.new(program: [u8]) -> Cpu {
  require program.size <= memory_size

  var memory = Box.of([u8(0); memory_size])
  memory.value[..program.size].copy_from(program)
  Cpu { memory }
}

// Whether it will do nothing more until its port stops being busy.
pub fn Cpu.is_waiting(self) -> Bool { Int(@memory.value[@registers.pc]) == Int(Opcode.wait) }

// A value that's known to hold from the cycle `from` until just before `until`.
pub data Reading { value: u8 = 0, from: Int = 0, until: Int = 0 }

// What the processor can read without asking, which by default is nothing. The port is busy until
// `status.from`.
pub data View { status: Reading = Reading {}, register: Reading = Reading {} }

pub type Read = status | register

// Why `run` returned. After `gave`, the processor is one cycle past the command.
pub type Pause = finished | needs(Read) | gave(Command)

// Runs the instructions that start before the cycle `end`, for as long as `view` is enough.
pub fn Cpu.run(edit self, end: Int, view: View) -> Pause {
  require end <= max_cycles

  claim never panics
  claim terminates

  if @activity != :running { return :finished }

  // These are local so that they stay in the host's registers.
  var r = @registers, cycle = @cycle, changes = @changes, pause = Pause.finished
  var last_poll = no_poll, polled_at = 0
  edit memory = @memory.value
  while cycle < end {
    decreases end - cycle

    opcode = Opcode.all.get(memory[r.pc]) else {
      @activity = :crashed
      break
    }

    // Each arm steps by a constant. Looking the size up would make every instruction wait for the
    // last one's fetch.
    match opcode {
      :halt => {
        @activity = :halted
        break
      }
      :nop => {}
      :set => r.a = r.next_byte(memory, edit cycle)
      :load => r.a = memory[r.next_address(memory, edit cycle)]
      :store => {
        address = r.next_address(memory, edit cycle)
        write(edit memory, address, r.a, edit changes)
      }
      :point => r.x = r.next_address(memory, edit cycle)
      :load_x => r.a = memory[r.x]
      :store_x => write(edit memory, r.x, r.a, edit changes)
      :inc_x => r.x = r.x +% 1
      :swap => (r.a, r.b) = (r.b, r.a)
      :swap_xy => (r.x, r.y) = (r.y, r.x)
      :add => {
        operand = r.next_byte(memory, edit cycle)
        r.set_result(r.a +% operand, r.a > 0xff - operand)
      }
      :compare => {
        operand = r.next_byte(memory, edit cycle)
        (r.is_zero, r.has_carry) = (r.a == operand, r.a < operand)
      }
      :add_b => r.set_result(r.a +% r.b, r.a > 0xff - r.b)
      :sub_b => r.set_result(r.a -% r.b, r.a < r.b)
      :and_b => r.set_result(r.a & r.b, false)
      :or_b => r.set_result(r.a | r.b, false)
      :xor_b => r.set_result(r.a ^ r.b, false)
      :shift_left => r.set_result(r.a <<% 1, r.a >= 0x80)
      :shift_right => r.set_result(r.a >> 1, (r.a & 1) == 1)
      :count => r.c = r.next_byte(memory, edit cycle)
      :repeat => {
        r.c = r.c -% 1
        if r.jump_if(r.c != 0, memory, edit cycle) { continue }
      }
      :jump => if r.jump_if(true, memory, edit cycle) { continue }
      :jump_zero => if r.jump_if(r.is_zero, memory, edit cycle) { continue }
      :jump_nonzero => if r.jump_if(not r.is_zero, memory, edit cycle) { continue }
      :jump_carry => if r.jump_if(r.has_carry, memory, edit cycle) { continue }
      :call => {
        back = r.pc +% 3
        _ = r.jump_if(true, memory, edit cycle)
        r.sp = r.sp -% 2
        write(edit memory, r.sp, u8.wrap(back), edit changes)
        write(edit memory, r.sp +% 1, u8(back >> 8), edit changes)
        continue
      }
      :ret => {
        r.pc = address_at(memory, r.sp)
        r.sp = r.sp +% 2
        cycle += 1
        continue
      }
      :send | :listen | :stop => {
        pause = :gave(
          if opcode == :send {
            :send(r.a)
          } else if opcode == :listen {
            :listen(r.a)
          } else {
            :stop
          }
        )
        r.pc = r.pc +% 1
        cycle += 1
        break
      }
      :status => {
        if cycle >= view.status.until {
          pause = :needs(:status)
          break
        }

        is_busy = cycle < view.status.from
        poll = Poll.new(r, changes, is_busy)
        if poll == last_poll {
          until = if is_busy { min(view.status.from, view.status.until) } else { view.status.until }
          skipped = idle_cycles(cycle - polled_at, until - cycle, end - cycle)
          if skipped > 0 {
            (cycle, last_poll) = (cycle + skipped, no_poll)
            continue
          }
        }

        (last_poll, polled_at) = (poll, cycle)
        r.set_result(if is_busy { busy_code } else { view.status.value }, false)
      }
      :wait => {
        last_poll = no_poll
        cycle = max(cycle, min(min(view.status.from, view.status.until), end))
        if cycle == end { break }
        if cycle >= view.status.until {
          pause = :needs(:status)
          break
        }

        r.set_result(view.status.value, false)
      }
      :receive => {
        last_poll = no_poll
        if not (view.register.from <= cycle < view.register.until) {
          pause = :needs(:register)
          break
        }

        r.a = view.register.value
      }
    }

    r.pc = r.pc +% 1
    cycle += 1
  }

  (@registers, @cycle, @changes) = (r, cycle, changes)
  pause
}

// All that decides what a program does after a `status`, which overwrites `a` and the flags. If
// it's the same twice running, the program will go round that loop until the status changes.
data Poll { place: u32, registers: u64, changes: u64 }

const no_poll = Poll { place: u32.max_value(), registers: 0, changes: 0 }

inline fn Poll.new(r: Registers, changes: u64, is_busy: Bool) -> Poll {
  pointers = (u64(r.x) << 32) | (u64(r.y) << 16) | u64(r.sp)
  registers = (u64(r.b) << 56) | (u64(r.c) << 48) | pointers
  Poll { place: u32(r.pc) * 2 + u32(is_busy), registers, changes }
}

// The whole turns of a loop that take it to a change in `to_change` cycles, but not past the end.
inline fn idle_cycles(period: Int, to_change: Int, to_end: Int) -> Int {
  if to_change <= to_end - period {
    to_change.ceil_div(period) * period
  } else {
    min(to_change, to_end) / period * period
  }
}

inline fn write(edit memory: Memory, at: u16, value: u8, edit changes: u64) {
  changes = changes +% u64(memory[at] != value)
  memory[at] = value
}

inline fn Registers.set_result(edit self, value: u8, has_carry: Bool) {
  (@a, @is_zero, @has_carry) = (value, value == 0, has_carry)
}

// This and `next_address` leave pc at the instruction's last byte.
inline fn Registers.next_byte(edit self, memory: Memory, edit cycle: Int) -> u8 {
  @pc = @pc +% 1
  cycle += 1
  memory[@pc]
}

inline fn Registers.next_address(edit self, memory: Memory, edit cycle: Int) -> u16 {
  address = address_at(memory, @pc +% 1)
  @pc = @pc +% 2
  cycle += 2
  address
}

// Returns true if it jumped, which finishes the instruction.
inline fn Registers.jump_if(
  edit self,
  condition: Bool,
  memory: Memory,
  edit cycle: Int,
) -> Bool {
  target = @next_address(memory, edit cycle)
  if condition { (@pc, cycle) = (target, cycle + 1) }
  condition
}

inline fn address_at(memory: Memory, at: u16) -> u16 {
  u16(memory[at]) | (u16(memory[at +% 1]) << 8)
}
