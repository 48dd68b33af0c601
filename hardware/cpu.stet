// The handheld's processor. An instruction takes one cycle for each of its bytes, and does all of
// its work in the first of them.

must not panic

import ./idle { IdleLoops, page_size, plain_poll_cycles }
import ./ports { Command, busy_code }

pub const memory_size = 1 << 16

pub type Memory = [u8; memory_size]

// A run is at most this many cycles, which leaves room to count past its end.
pub const max_cycles = 1 << 62

// An opcode's byte is its position here. An operand of two bytes has the low one first.
pub table Opcode | operand_size: Int {
  halt           | 0
  nop            | 0
  set            | 1
  load           | 2
  store          | 2
  point          | 2
  load_x         | 0
  store_x        | 0
  inc_x          | 0
  swap           | 0
  add            | 1
  compare        | 1
  add_b          | 0
  sub_b          | 0
  and_b          | 0
  or_b           | 0
  xor_b          | 0
  shift_left     | 0
  shift_right    | 0
  count          | 1
  repeat         | 2
  jump           | 2
  jump_zero      | 2
  jump_nonzero   | 2
  jump_carry     | 2
  call           | 2
  ret            | 0
  send           | 0
  listen         | 0
  stop           | 0
  status         | 0
  wait           | 0
  receive        | 0
  swap_xy        | 0
}

pub data Registers {
  a: u8 = 0,
  b: u8 = 0,
  c: u8 = 0,
  x: u16 = 0,
  y: u16 = 0,
  sp: u16 = 0,
  pc: u16 = 0,
  is_zero: Bool = false,
  has_carry: Bool = false,
}

// A handheld crashes on a byte that isn't an opcode.
pub type Activity = running | halted | crashed

// `cycle` is when the instruction at `registers.pc` starts, or when it halted or crashed. `idle`
// has to be told of each change to memory, so only this module can make one.
pub type Cpu {
  pub registers: Registers = Registers {},
  pub readonly memory: Box<Memory>,
  pub readonly cycle: Int = 0,
  pub readonly activity: Activity = :running,
  pub readonly idle: IdleLoops = IdleLoops.new(),
  countdowns: [u16; countdown_count],
}
  claim 0 <= @cycle <= max_cycles + 2

// Each loop has a countdown of its turns, by the low bits of its top's address. At 0, it's hot.
const countdown_count = 1 << 12

// A loop has to turn this often before it's worth looking into.
pub const default_warm_up: u16 = 4000

pub fn Cpu.set_countdown(edit self, top: u16, turns: u16) {
  @countdowns[top % countdown_count] = turns
}

pub fn Cpu.new(program: [u8], warm_up: u16 = default_warm_up) -> Cpu {
  require program.size <= memory_size

  var memory = Box.of([u8(0); memory_size])
  memory.value[..program.size].copy_from(program)
  Cpu { memory, countdowns: [warm_up; countdown_count] }
}

// Changes memory from outside, between two runs. A hot loop needn't be told, since its code is
// checked each time it's used.
pub fn Cpu.write_bytes(edit self, address: Int, bytes: [u8]) {
  proved require 0 <= address <= memory_size - bytes.size

  edit target = @memory.value[address..address + bytes.size]
  if target != bytes { @idle.disturb(:outside_change) }

  target.copy_from(bytes)
}

// Does a write of the program's own, for a hot loop.
pub inline fn Cpu.store(edit self, at: u16, value: u8) {
  write(edit @memory.value, at, value, edit @idle)
}

// The same, for a run of bytes that's short enough to be in at most two pages.
pub inline fn Cpu.store_all(edit self, from: u16, bytes: [u8]) {
  proved require 0 < bytes.size <= min(page_size, memory_size - from)

  @memory.value[from..from + bytes.size].copy_from(bytes)
  for at in [from, u16(from + bytes.size - 1)] { @idle.note_write(at, 0xff) }
}

// Starts again from address 0 in `cycle`, with memory as it is.
pub fn Cpu.reset(edit self, cycle: Int) {
  proved require 0 <= cycle <= max_cycles

  (@registers, @activity, @cycle) = (Registers {}, :running, cycle)
  @idle.disturb(:outside_change)
}

// Call this after each command, before running on. If the cable was out for it, and stays out until
// the cycle `out_until`, an idle loop skips the whole rounds that end by then.
pub inline fn Cpu.finish_command(edit self, out_until: Int?) {
  proved require @cycle <= (out_until else @cycle) <= max_cycles

  claim old @cycle <= @cycle <= (out_until else old @cycle) and @activity == old @activity

  until = out_until else return @idle.disturb(:command_with_cable_in)
  @cycle += @idle.after_retry(@registers, @memory.value, @cycle, until)
}

// Counts cycles whose work has been done some other way, or that change nothing.
pub inline fn Cpu.skip(edit self, cycles: Int) {
  proved require 0 <= cycles <= max_cycles - @cycle

  @cycle += cycles
}

// Whether it has an instruction to run before the cycle `end`.
pub fn Cpu.can_run(self, end: Int) -> Bool { @activity == :running and @cycle < end }

// Whether it will do nothing more until its port stops being busy.
pub fn Cpu.is_waiting(self) -> Bool { Int(@memory.value[@registers.pc]) == Int(Opcode.wait) }

// A value that's known to hold from the cycle `from` until just before `until`.
pub data Reading { value: u8 = 0, from: Int = 0, until: Int = 0 }

// What the processor can read without asking, which by default is nothing. The port is busy until
// `status.from`.
pub data View { status: Reading = Reading {}, register: Reading = Reading {} }

pub type Read = status | register

// Why `run` returned. After `gave`, the processor is one cycle past the command. After
// `hot_loop`, it's at the top of one, and has come from the jump at this address or from a `count`.
pub type Pause = finished | needs(Read) | gave(Command) | hot_loop(u16?)

// Whether a processor that has run from the cycle `start` has a reason to pause like this.
pub spec fn Cpu.explains(self, pause: Pause, start: Int, end: Int, view: View) -> Bool {
  match pause {
    :finished => not @can_run(end)
    :needs(:status) => @can_run(end) and @cycle >= view.status.until
    :needs(:register) => @can_run(end) and not (view.register.from <= @cycle < view.register.until)
    :gave(_) => start < @cycle <= end
    :hot_loop(_) => start < @cycle and start < end
  }
}

// Runs the instructions that start before the cycle `end`, for as long as `view` is enough.
pub fn Cpu.run(edit self, end: Int, view: View) -> Pause {
  require 0 <= end <= max_cycles

  claim never panics
  claim terminates
  claim @cycle >= old @cycle and @explains(result, old @cycle, end, view)
  claim (old self).can_run(end)
    or (result == :finished and @cycle == old @cycle and @activity == old @activity)

  if @activity != :running { return :finished }

  var core = Core.new(@registers, end - @cycle), pause = Pause.finished
  edit memory = @memory.value

  // Each arm steps by a constant. Looking the size up would make every instruction wait for the
  // last one's fetch. Opcodes are matched by number, since only then does each arm get its own
  // dispatch.
  while core.left > 0 {
    invariant pause == :finished and @activity == :running
    invariant min(end - old @cycle, -2) <= core.left <= end - old @cycle
    decreases core.left

    match memory[core.pc] {
      1 => core.step(1)                                // nop
      2 => core.a = core.take_byte(memory)             // set
      3 => core.a = memory[core.take_address(memory)]  // load
      4 => {                                           // store
        address = core.take_address(memory)
        write(edit memory, address, core.a, edit @idle)
      }
      5 => core.x = core.take_address(memory)  // point
      6 => {                                   // load_x
        core.a = memory[core.x]
        core.step(1)
      }
      7 => {  // store_x
        write(edit memory, core.x, core.a, edit @idle)
        core.step(1)
      }
      8 => {  // inc_x
        core.x = core.x +% 1
        core.step(1)
      }
      9 => {  // swap
        (core.a, core.b) = (core.b, core.a)
        core.step(1)
      }
      10 => core.calculate(u32(core.a) + memory[core.pc +% 1], 2)    // add
      11 => core.flags = u32(core.a) -% u32(core.take_byte(memory))  // compare
      12 => core.calculate(u32(core.a) + core.b)                     // add_b
      13 => core.calculate(u32(core.a) -% u32(core.b))               // sub_b
      14 => core.calculate(u32(core.a & core.b))                     // and_b
      15 => core.calculate(u32(core.a | core.b))                     // or_b
      16 => core.calculate(u32(core.a ^ core.b))                     // xor_b
      17 => core.calculate(u32(core.a) * 2)                          // shift_left
      18 => core.calculate(u32(core.a).rotate_right(1))              // shift_right
      19 => {                                                        // count
        core.c = core.take_byte(memory)
        if @countdowns[core.pc % countdown_count] == 0 {
          pause = :hot_loop(none)
          break
        }
      }
      20 => {  // repeat
        core.c = core.c -% 1
        if not core.jump_if(core.c != 0, memory, edit @countdowns, edit pause) { break }
      }

      // These four are jump, jump_zero, jump_nonzero and jump_carry.
      21 => if not core.jump_if(true, memory, edit @countdowns, edit pause) { break }
      22 => if not core.jump_if(core.is_zero(), memory, edit @countdowns, edit pause) { break }
      23 => if not core.jump_if(not core.is_zero(), memory, edit @countdowns, edit pause) { break }
      24 => if not core.jump_if(core.has_carry(), memory, edit @countdowns, edit pause) { break }
      25 => core.call(edit memory, edit @registers.sp, edit @idle)
      26 => core.ret(memory, edit @registers.sp)
      27..=29 => {  // send, listen and stop
        pause = :gave(core.take_command(memory))
        break
      }
      30 => if not core.status(view.status, end, memory, @registers.sp, edit @idle) {
        pause = :needs(:status)
        break
      }
      31 => if not core.wait(view.status, end, edit @idle) {
        pause = :needs(:status)
        break
      }
      32 => if not core.receive(view.register, end, edit @idle) {
        pause = :needs(:register)
        break
      }
      33 => {  // swap_xy
        (core.x, core.y) = (core.y, core.x)
        core.step(1)
      }
      else => {
        @activity = if memory[core.pc] == 0 { :halted } else { :crashed }
        break
      }
    }
  }

  (@registers, @cycle) = (core.registers(@registers.sp), end - core.left)
  pause
}

// What the interpreter keeps in the host's registers, so all of its methods have to be inline.
// `flags` is the last result, with its carry above the low byte, and `left` is the cycles until the
// end. The stack pointer is used too seldom to be worth a place.
data Core { a: u8, b: u8, c: u8, x: u16, y: u16, pc: u16, flags: u32, left: Int }

inline fn Core.new(r: Registers, left: Int) -> Core {
  flags = u32(not r.is_zero) + 256 * u32(r.has_carry)
  Core { a: r.a, b: r.b, c: r.c, x: r.x, y: r.y, pc: r.pc, flags, left }
}

inline fn Core.registers(self, sp: u16) -> Registers {
  (is_zero, has_carry) = (@is_zero(), @has_carry())
  Registers { a: @a, b: @b, c: @c, x: @x, y: @y, sp, pc: @pc, is_zero, has_carry }
}

inline fn Core.is_zero(self) -> Bool { u8.wrap(@flags) == 0 }

inline fn Core.has_carry(self) -> Bool { @flags > 0xff }

inline fn Core.step(edit self, size: u16) { (@pc, @left) = (@pc +% size, @left - size) }

// This and the next two step past an instruction, and return its operand or its command.
inline fn Core.take_byte(edit self, memory: Memory) -> u8 {
  byte = memory[@pc +% 1]
  @step(2)
  byte
}

inline fn Core.take_address(edit self, memory: Memory) -> u16 {
  address = address_at(memory, @pc +% 1)
  @step(3)
  address
}

inline fn Core.take_command(edit self, memory: Memory) -> Command {
  opcode = memory[@pc]
  command: Command = if opcode == 27 {
    :send(@a)
  } else if opcode == 28 {
    :listen(@a)
  } else {
    :stop
  }

  @step(1)
  command
}

// Finishes an instruction of `size` bytes whose answer goes in `a` and sets the flags.
inline fn Core.calculate(edit self, answer: u32, size: u16 = 1) {
  (@a, @flags) = (u8.wrap(answer), answer)
  @step(size)
}

// It returns false, and sets `pause`, if it went back to the top of a hot loop.
inline fn Core.jump_if(
  edit self,
  condition: Bool,
  memory: Memory,
  edit countdowns: [u16; countdown_count],
  edit pause: Pause,
) -> Bool {
  from = @pc
  @left -= 3
  if not condition {
    @pc = from +% 3
    return true
  }

  @pc = address_at(memory, from +% 1)
  if @pc > from { return true }

  edit countdown = countdowns[@pc % countdown_count]
  if countdown == 0 {
    pause = :hot_loop(from)
    return false
  }

  countdown -= 1
  true
}

inline fn Core.call(edit self, edit memory: Memory, edit sp: u16, edit idle: IdleLoops) {
  target = @take_address(memory)
  sp = sp -% 2
  write(edit memory, sp, u8.wrap(@pc), edit idle)
  write(edit memory, sp +% 1, u8(@pc >> 8), edit idle)
  @pc = target
}

inline fn Core.ret(edit self, memory: Memory, edit sp: u16) {
  (@pc, @left) = (address_at(memory, sp), @left - 1)
  sp = sp +% 2
}

// Each of the three reads of the port returns false, and isn't run, if `known` doesn't reach to its
// cycle. This one also skips a loop that's only polling.
inline fn Core.status(
  edit self,
  known: Reading,
  end: Int,
  memory: Memory,
  sp: u16,
  edit idle: IdleLoops,
) -> Bool {
  cycle = end - @left
  if cycle >= known.until { return false }

  (status, until) = known.status_in(cycle)
  skipped = if cycle < known.from {
    plain_poll_cycles(memory, @pc, until - cycle, @left)
  } else {
    0
  }

  if skipped > 0 {
    // The last turn leaves the flags of its `compare`.
    (@a, @flags, @left) = (status, 0, @left - skipped)
  } else {
    @calculate(u32(status))
    @left -= idle.after_status(@registers(sp), memory, cycle + 1, min(until, end))
  }

  true
}

// It may sleep right up to the end, and then it's still to be run.
inline fn Core.wait(edit self, known: Reading, end: Int, edit idle: IdleLoops) -> Bool {
  wake = min(min(known.from, known.until), end)
  if wake > end - @left { @left = end - wake }
  if @left == 0 { return true }
  if end - @left >= known.until { return false }

  idle.disturb(:other_read)
  @calculate(u32(known.value))
  true
}

inline fn Core.receive(edit self, known: Reading, end: Int, edit idle: IdleLoops) -> Bool {
  if not (known.from <= end - @left < known.until) { return false }

  idle.disturb(:other_read)
  @a = known.value
  @step(1)
  true
}

// What a `status` reads in `cycle`, and the cycle until which it would read the same.
inline fn Reading.status_in(self, cycle: Int) -> (u8, Int) {
  if cycle < @from { (busy_code, min(@from, @until)) } else { (@value, @until) }
}

inline fn write(edit memory: Memory, at: u16, value: u8, edit idle: IdleLoops) {
  idle.note_write(at, memory[at] ^ value)
  memory[at] = value
}

pub inline fn address_at(memory: Memory, at: u16) -> u16 {
  u16(memory[at]) | (u16(memory[at +% 1]) << 8)
}
