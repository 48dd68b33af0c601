// The handheld's processor. An instruction takes one cycle for each of its bytes, and does all of
// its work in the first of them.

must not panic

import ./idle { IdleLoops, page_size, plain_poll_cycles }
import ./serial { Command, busy_code }

pub const memory_size = 1 << 16

pub type Memory = [u8; memory_size]

// A run is at most this many cycles, which leaves room to count past its end.
pub const max_cycles = 1 << 62

// An opcode's byte is its position here. An operand of two bytes has the low one first.
pub table Opcode | operand_size: Int {
  halt           | 0
  nop            | 0
  set            | 1
  load           | 2
  store          | 2
  point          | 2
  load_x         | 0
  store_x        | 0
  inc_x          | 0
  swap           | 0
  add            | 1
  compare        | 1
  add_b          | 0
  sub_b          | 0
  and_b          | 0
  or_b           | 0
  xor_b          | 0
  shift_left     | 0
  shift_right    | 0
  count          | 1
  repeat         | 2
  jump           | 2
  jump_zero      | 2
  jump_nonzero   | 2
  jump_carry     | 2
  call           | 2
  ret            | 0
  send           | 0
  listen         | 0
  stop           | 0
  status         | 0
  wait           | 0
  receive        | 0
  swap_xy        | 0
}

pub data Registers {
  a: u8 = 0,
  b: u8 = 0,
  c: u8 = 0,
  x: u16 = 0,
  y: u16 = 0,
  sp: u16 = 0,
  pc: u16 = 0,
  is_zero: Bool = false,
  has_carry: Bool = false,
}

// A handheld crashes on a byte that isn't an opcode.
pub type Activity = running | halted | crashed

// `cycle` is when the instruction at `registers.pc` starts, or when it halted or crashed. `idle`
// has to be told of each change to memory, so only this module can make one.
pub type Cpu {
  pub registers: Registers = Registers {},
  pub readonly memory: Box<Memory>,
  pub readonly cycle: Int = 0,
  pub readonly activity: Activity = :running,
  pub readonly idle: IdleLoops = IdleLoops.new(),
  countdowns: [u16; countdown_count],
}
  claim 0 <= @cycle <= max_cycles + 2

// Each loop has a countdown of its turns, by the low bits of its top's address. At 0, it's hot.
const countdown_count = 1 << 12

// A loop has to turn this often before it's worth looking into.
pub const default_warm_up: u16 = 4000

pub fn Cpu.set_countdown(edit self, top: u16, turns: u16) {
  @countdowns[top % countdown_count] = turns
}

pub fn Cpu.new(program: [u8], warm_up: u16 = default_warm_up) -> Cpu {
  require program.size <= memory_size

  var memory = Box.of([u8(0); memory_size])
  memory.value[..program.size].copy_from(program)
  Cpu { memory, countdowns: [warm_up; countdown_count] }
}

// Changes memory from outside, between two runs. A hot loop needn't be told, since its code is
// checked each time it's used.
pub fn Cpu.write_bytes(edit self, address: Int, bytes: [u8]) {
  proved require 0 <= address <= memory_size - bytes.size

  edit target = @memory.value[address..address + bytes.size]
  if target != bytes { @idle.disturb(:outside_change) }

  target.copy_from(bytes)
}

// Does a write of the program's own, for a hot loop.
pub inline fn Cpu.store(edit self, at: u16, value: u8) {
  write(edit @memory.value, at, value, edit @idle)
}

// The same, for a run of bytes that's short enough to be in at most two pages.
pub inline fn Cpu.store_all(edit self, from: u16, bytes: [u8]) {
  proved require 0 < bytes.size <= min(page_size, memory_size - from)

  @memory.value[from..from + bytes.size].copy_from(bytes)
  for at in [from, u16(from + bytes.size - 1)] { @idle.note_write(at, 0xff) }
}

// Starts again from address 0 in `cycle`, with memory as it is.
pub fn Cpu.reset(edit self, cycle: Int) {
  proved require 0 <= cycle <= max_cycles

  (@registers, @activity, @cycle) = (Registers {}, :running, cycle)
  @idle.disturb(:outside_change)
}

// Call this after each command, before running on. If the cable was out for it, and stays out until
// the cycle `out_until`, an idle loop skips the whole rounds that end by then.
pub inline fn Cpu.finish_command(edit self, out_until: Int?) {
  proved require @cycle <= (out_until else @cycle) <= max_cycles

  claim old @cycle <= @cycle <= (out_until else old @cycle) and @activity == old @activity

  until = out_until else return @idle.disturb(:command_with_cable_in)
  @cycle += @idle.after_retry(@registers, @memory.value, @cycle, until)
}

// Counts cycles whose work has been done some other way, or that change nothing.
pub inline fn Cpu.skip(edit self, cycles: Int) {
  proved require 0 <= cycles <= max_cycles - @cycle

  @cycle += cycles
}

// Whether it has an instruction to run before the cycle `end`.
pub fn Cpu.can_run(self, end: Int) -> Bool { @activity == :running and @cycle < end }

// Whether it will do nothing more until its port stops being busy.
pub fn Cpu.is_waiting(self) -> Bool { Int(@memory.value[@registers.pc]) == Int(Opcode.wait) }

// A value that's known to hold from the cycle `from` until just before `until`.
pub data Reading { value: u8 = 0, from: Int = 0, until: Int = 0 }

// What the processor can read without asking, which by default is nothing. The port is busy until
// `status.from`.
pub data View { status: Reading = Reading {}, register: Reading = Reading {} }

pub type Read = status | register

// Why `run` returned. After `gave`, the processor is one cycle past the command. After
// `hot_loop`, it's at the top of one, and has come from the jump at this address or from a `count`.
pub type Pause = finished | needs(Read) | gave(Command) | hot_loop(u16?)

// Whether a processor that has run from the cycle `start` has a reason to pause like this.
pub spec fn Cpu.explains(self, pause: Pause, start: Int, end: Int, view: View) -> Bool {
  match pause {
    :finished => not @can_run(end)
    :needs(:status) => @can_run(end) and @cycle >= view.status.until
    :needs(:register) => @can_run(end) and not (view.register.from <= @cycle < view.register.until)
    :gave(_) => start < @cycle <= end
    :hot_loop(_) => start < @cycle and start < end
  }
}

// Runs the instructions that start before the cycle `end`, for as long as `view` is enough.
pub fn Cpu.run(edit self, end: Int, view: View) -> Pause {
  require 0 <= end <= max_cycles

  claim never panics
  claim terminates
  claim @cycle >= old @cycle and @explains(result, old @cycle, end, view)
  claim (old self).can_run(end)
    or (result == :finished and @cycle == old @cycle and @activity == old @activity)

  if @activity != :running { return :finished }

  // These are separate locals so that they stay in the host's registers. `flags` is the last
  // result, with its carry above the low byte, and `left` is the cycles until the end.
  r = @registers
  var a = r.a, b = r.b, c = r.c, x = r.x, y = r.y, pc = r.pc, left = end - @cycle
  var flags = u32(not r.is_zero) + 256 * u32(r.has_carry), pause = Pause.finished
  edit memory = @memory.value

  // Each arm steps by a constant. Looking the size up would make every instruction wait for the
  // last one's fetch. Opcodes are matched by number, since only then does each arm get its own
  // dispatch.
  while left > 0 {
    invariant pause == :finished and @activity == :running
    invariant min(end - old @cycle, -2) <= left <= end - old @cycle
    decreases left

    match memory[pc] {
      1 => step(edit pc, edit left, 1)  // nop
      2 => {                            // set
        a = memory[pc +% 1]
        step(edit pc, edit left, 2)
      }
      3 => {  // load
        a = memory[address_at(memory, pc +% 1)]
        step(edit pc, edit left, 3)
      }
      4 => {  // store
        address = address_at(memory, pc +% 1)
        write(edit memory, address, a, edit @idle)
        step(edit pc, edit left, 3)
      }
      5 => {  // point
        x = address_at(memory, pc +% 1)
        step(edit pc, edit left, 3)
      }
      6 => {  // load_x
        a = memory[x]
        step(edit pc, edit left, 1)
      }
      7 => {  // store_x
        write(edit memory, x, a, edit @idle)
        step(edit pc, edit left, 1)
      }
      8 => {  // inc_x
        x = x +% 1
        step(edit pc, edit left, 1)
      }
      9 => {  // swap
        (a, b) = (b, a)
        step(edit pc, edit left, 1)
      }
      10 => {  // add
        flags = u32(a) + memory[pc +% 1]
        a = u8.wrap(flags)
        step(edit pc, edit left, 2)
      }
      11 => {  // compare
        flags = u32(a) -% u32(memory[pc +% 1])
        step(edit pc, edit left, 2)
      }
      12 => {  // add_b
        flags = u32(a) + b
        a = u8.wrap(flags)
        step(edit pc, edit left, 1)
      }
      13 => {  // sub_b
        flags = u32(a) -% u32(b)
        a = u8.wrap(flags)
        step(edit pc, edit left, 1)
      }
      14 => {  // and_b
        flags = u32(a & b)
        a = u8.wrap(flags)
        step(edit pc, edit left, 1)
      }
      15 => {  // or_b
        flags = u32(a | b)
        a = u8.wrap(flags)
        step(edit pc, edit left, 1)
      }
      16 => {  // xor_b
        flags = u32(a ^ b)
        a = u8.wrap(flags)
        step(edit pc, edit left, 1)
      }
      17 => {  // shift_left
        flags = u32(a) * 2
        a = u8.wrap(flags)
        step(edit pc, edit left, 1)
      }
      18 => {  // shift_right
        flags = u32(a).rotate_right(1)
        a = u8.wrap(flags)
        step(edit pc, edit left, 1)
      }
      19 => {  // count
        c = memory[pc +% 1]
        step(edit pc, edit left, 2)
        if @countdowns[pc % countdown_count] == 0 {
          pause = :hot_loop(none)
          break
        }
      }
      20 => {  // repeat
        c = c -% 1
        if not go_if(c != 0, memory, edit pc, edit left, edit @countdowns, edit pause) { break }
      }
      21 => {  // jump
        if not go_if(true, memory, edit pc, edit left, edit @countdowns, edit pause) { break }
      }
      22 => {  // jump_zero
        if not go_if(
          u8.wrap(flags) == 0,
          memory,
          edit pc,
          edit left,
          edit @countdowns,
          edit pause,
        ) {
          break
        }
      }
      23 => {  // jump_nonzero
        if not go_if(
          u8.wrap(flags) != 0,
          memory,
          edit pc,
          edit left,
          edit @countdowns,
          edit pause,
        ) {
          break
        }
      }
      24 => {  // jump_carry
        if not go_if(flags > 0xff, memory, edit pc, edit left, edit @countdowns, edit pause) {
          break
        }
      }
      25 => {  // call
        (back, sp) = (pc +% 3, @registers.sp -% 2)
        (pc, left, @registers.sp) = (address_at(memory, pc +% 1), left - 3, sp)
        write(edit memory, sp, u8.wrap(back), edit @idle)
        write(edit memory, sp +% 1, u8(back >> 8), edit @idle)
      }
      26 => {  // ret
        (pc, left) = (address_at(memory, @registers.sp), left - 1)
        @registers.sp = @registers.sp +% 2
      }
      27..=29 => {  // send, listen and stop
        opcode = memory[pc]
        pause =
          :gave(if opcode == 27 { :send(a) } else if opcode == 28 { :listen(a) } else { :stop })
        step(edit pc, edit left, 1)
        break
      }
      30 => {  // status
        cycle = end - left
        if cycle >= view.status.until {
          pause = :needs(:status)
          break
        }

        is_busy = cycle < view.status.from
        until = if is_busy { min(view.status.from, view.status.until) } else { view.status.until }
        a = if is_busy { busy_code } else { view.status.value }
        flags = u32(a)
        skipped = if is_busy { plain_poll_cycles(memory, pc, until - cycle, left) } else { 0 }
        if skipped > 0 {
          (flags, left) = (0, left - skipped)
          continue
        }

        step(edit pc, edit left, 1)
        now = Registers { a, b, c, x, y, sp: @registers.sp, pc, is_zero: a == 0 }
        left -= @idle.after_status(now, memory, cycle + 1, min(until, end))
      }
      31 => {  // wait
        wake = min(min(view.status.from, view.status.until), end)
        if wake > end - left { left = end - wake }
        if left == 0 { break }
        if end - left >= view.status.until {
          pause = :needs(:status)
          break
        }

        (a, flags) = (view.status.value, u32(view.status.value))
        @idle.disturb(:other_read)
        step(edit pc, edit left, 1)
      }
      32 => {  // receive
        if not (view.register.from <= end - left < view.register.until) {
          pause = :needs(:register)
          break
        }

        a = view.register.value
        @idle.disturb(:other_read)
        step(edit pc, edit left, 1)
      }
      33 => {  // swap_xy
        (x, y) = (y, x)
        step(edit pc, edit left, 1)
      }
      else => {
        @activity = if memory[pc] == 0 { :halted } else { :crashed }
        break
      }
    }
  }

  (is_zero, has_carry) = (u8.wrap(flags) == 0, flags > 0xff)
  @registers = Registers { a, b, c, x, y, sp: @registers.sp, pc, is_zero, has_carry }
  @cycle = end - left
  pause
}

inline fn step(edit pc: u16, edit left: Int, size: u16) { (pc, left) = (pc +% size, left - size) }

// Finishes a jump. It returns false, and sets `pause`, if that went back to the top of a hot loop.
inline fn go_if(
  condition: Bool,
  memory: Memory,
  edit pc: u16,
  edit left: Int,
  edit countdowns: [u16; countdown_count],
  edit pause: Pause,
) -> Bool {
  from = pc
  left -= 3
  if not condition {
    pc = pc +% 3
    return true
  }

  pc = address_at(memory, from +% 1)
  if pc > from { return true }

  edit countdown = countdowns[pc % countdown_count]
  if countdown == 0 {
    pause = :hot_loop(from)
    return false
  }

  countdown -= 1
  true
}

inline fn write(edit memory: Memory, at: u16, value: u8, edit idle: IdleLoops) {
  idle.note_write(at, memory[at] ^ value)
  memory[at] = value
}

pub inline fn address_at(memory: Memory, at: u16) -> u16 {
  u16(memory[at]) | (u16(memory[at +% 1]) << 8)
}
