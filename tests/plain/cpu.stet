// The plain processor, which runs every instruction and asks about its port at each change.

import /hardware/cpu { Activity, Opcode, Registers, max_cycles, memory_size }
import /hardware/ports { Command, busy_code }

// `cycle` is when the instruction at `registers.pc` starts, or when it halted or crashed.
pub data Cpu {
  registers: Registers = Registers {},
  memory: Box<[u8; memory_size]>,
  cycle: Int = 0,
  activity: Activity = :running,
}

pub fn Cpu.new(program: [u8]) -> Cpu {
  require program.size <= memory_size

  var memory = Box.of([u8(0); memory_size])
  memory.value[..program.size].copy_from(program)
  Cpu { memory }
}

// Whether it will do nothing more until its port stops being busy.
pub fn Cpu.is_waiting(self) -> Bool { Int(@memory.value[@registers.pc]) == Int(Opcode.wait) }

// A value that the port is known to have in every cycle before `until`.
pub data Reading { value: u8 = 0, until: Int = 0 }

// What the processor can read without asking. It knows nothing by default.
pub data View { status: Reading = Reading {}, register: Reading = Reading {} }

pub type Read = status | register

pub fn View.reading(self, wanted: Read) -> Reading {
  match wanted {
    :status => @status
    :register => @register
  }
}

// Why `run` returned. After `gave`, the processor is one cycle past the command.
pub type Pause = finished | needs(Read) | gave(Command)

// Runs the instructions that start before the cycle `end`, for as long as `view` is enough.
pub fn Cpu.run(edit self, end: Int, view: View) -> Pause {
  require end <= max_cycles

  claim never panics
  claim terminates

  if @activity != :running { return :finished }

  // These are local so that they stay in the host's registers.
  var r = @registers, cycle = @cycle, pause = Pause.finished
  edit memory = @memory.value
  while cycle < end {
    decreases end - cycle

    opcode = Opcode.all.get(memory[r.pc]) else {
      @activity = :crashed
      break
    }

    // Each arm steps by a constant. Looking the size up would make every instruction wait for the
    // last one's fetch.
    match opcode {
      :halt => {
        @activity = :halted
        break
      }
      :nop => {}
      :set => r.a = next_byte(edit r, memory, edit cycle)
      :load => r.a = memory[next_address(edit r, memory, edit cycle)]
      :store => {
        address = next_address(edit r, memory, edit cycle)
        memory[address] = r.a
      }
      :point => r.x = next_address(edit r, memory, edit cycle)
      :load_x => r.a = memory[r.x]
      :store_x => memory[r.x] = r.a
      :inc_x => r.x = r.x +% 1
      :swap => (r.a, r.b) = (r.b, r.a)
      :swap_xy => (r.x, r.y) = (r.y, r.x)
      :add => {
        operand = next_byte(edit r, memory, edit cycle)
        set_result(edit r, r.a +% operand, r.a > 0xff - operand)
      }
      :compare => {
        operand = next_byte(edit r, memory, edit cycle)
        (r.is_zero, r.has_carry) = (r.a == operand, r.a < operand)
      }
      :add_b => set_result(edit r, r.a +% r.b, r.a > 0xff - r.b)
      :sub_b => set_result(edit r, r.a -% r.b, r.a < r.b)
      :and_b => set_result(edit r, r.a & r.b, false)
      :or_b => set_result(edit r, r.a | r.b, false)
      :xor_b => set_result(edit r, r.a ^ r.b, false)
      :shift_left => set_result(edit r, r.a <<% 1, r.a >= 0x80)
      :shift_right => set_result(edit r, r.a >> 1, (r.a & 1) == 1)
      :count => r.c = next_byte(edit r, memory, edit cycle)
      :repeat => {
        r.c = r.c -% 1
        if jump_if(edit r, r.c != 0, memory, edit cycle) { continue }
      }
      :jump => if jump_if(edit r, true, memory, edit cycle) { continue }
      :jump_zero => if jump_if(edit r, r.is_zero, memory, edit cycle) { continue }
      :jump_nonzero => if jump_if(edit r, not r.is_zero, memory, edit cycle) { continue }
      :jump_carry => if jump_if(edit r, r.has_carry, memory, edit cycle) { continue }
      :call => {
        back = r.pc +% 3
        _ = jump_if(edit r, true, memory, edit cycle)
        r.sp = r.sp -% 2
        (memory[r.sp], memory[r.sp +% 1]) = (u8.wrap(back), u8(back >> 8))
        continue
      }
      :ret => {
        r.pc = address_at(memory, r.sp)
        r.sp = r.sp +% 2
        cycle += 1
        continue
      }
      :send | :listen | :stop => {
        pause = :gave(
          if opcode == :send {
            :send(r.a)
          } else if opcode == :listen {
            :listen(r.a)
          } else {
            :stop
          }
        )
        r.pc = r.pc +% 1
        cycle += 1
        break
      }
      :status => {
        if cycle >= view.status.until {
          pause = :needs(:status)
          break
        }

        set_result(edit r, view.status.value, false)
      }
      :wait => {
        if view.status.value == busy_code { cycle = max(cycle, min(view.status.until, end)) }
        if cycle == end { break }
        if cycle >= view.status.until {
          pause = :needs(:status)
          break
        }

        set_result(edit r, view.status.value, false)
      }
      :receive => {
        if cycle >= view.register.until {
          pause = :needs(:register)
          break
        }

        r.a = view.register.value
      }
    }

    r.pc = r.pc +% 1
    cycle += 1
  }

  (@registers, @cycle) = (r, cycle)
  pause
}

inline fn set_result(edit r: Registers, value: u8, has_carry: Bool) {
  (r.a, r.is_zero, r.has_carry) = (value, value == 0, has_carry)
}

// This and `next_address` leave pc at the instruction's last byte.
inline fn next_byte(edit r: Registers, memory: [u8; memory_size], edit cycle: Int) -> u8 {
  r.pc = r.pc +% 1
  cycle += 1
  memory[r.pc]
}

inline fn next_address(edit r: Registers, memory: [u8; memory_size], edit cycle: Int) -> u16 {
  address = address_at(memory, r.pc +% 1)
  r.pc = r.pc +% 2
  cycle += 2
  address
}

// Returns true if it jumped, which finishes the instruction.
inline fn jump_if(
  edit r: Registers,
  condition: Bool,
  memory: [u8; memory_size],
  edit cycle: Int,
) -> Bool {
  target = next_address(edit r, memory, edit cycle)
  if condition { (r.pc, cycle) = (target, cycle + 1) }
  condition
}

inline fn address_at(memory: [u8; memory_size], at: u16) -> u16 {
  u16(memory[at]) | (u16(memory[at +% 1]) << 8)
}
