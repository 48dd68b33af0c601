fn op(opcode: Opcode) -> u8 { u8(Int(opcode)) }

fn ran(program: [u8]) -> Cpu {
  var cpu = Cpu.new(program)
  _ = cpu.run(10_000, View {})
  cpu
}

// The accumulator and the carry after one instruction.
fn calculated(opcode: Opcode, a: u8, b: u8) -> (u8, Bool) {
  registers = ran([op(:set), b, op(:swap), op(:set), a, op(opcode)]).registers
  (registers.a, registers.has_carry)
}

test calculated {
  :add_b, 200, 55       => (255, false)
  :add_b, 200, 56       => (0, true)
  :sub_b, 5, 5          => (0, false)
  :sub_b, 5, 6          => (255, true)
  :and_b, 0x0f, 0x3c    => (0x0c, false)
  :or_b, 0x0f, 0x3c     => (0x3f, false)
  :xor_b, 0x0f, 0x3c    => (0x33, false)
  :shift_left, 0x81, 0  => (0x02, true)
  :shift_right, 0x81, 0 => (0x40, true)
}

test "a loop takes one cycle for each byte that it runs" {
  cpu = ran([op(:count), 10, op(:add), 3, op(:repeat), 2, 0, op(:store), 0x34, 0x12])
  expect cpu.memory.value[0x1234] == 30
  expect cpu.cycle == 2 + 10 * 5 + 3 and cpu.activity == :halted
}

test "a byte can be copied from one pointer to the other" {
  cpu = ran([op(:point), 0, 1, op(:swap_xy), op(:load_x), op(:swap_xy), op(:store_x)])
  expect cpu.memory.value[0x100] == op(:point)
  expect (cpu.registers.x, cpu.registers.y) == (0x100, 0)
}

test "a call comes back, by a stack at the top of memory" {
  cpu = ran([op(:call), 4, 0, op(:halt), op(:set), 7, op(:ret)])
  expect cpu.registers == Registers { a: 7, pc: 3 }
  expect cpu.memory.value[0xfffe] == 3 and cpu.cycle == 6
}

test "an instruction can wrap around the end of memory" {
  var program = List.filled(memory_size, u8(0))
  program[..3].copy_from([op(:jump), 0xff, 0xff])
  program[0xffff] = op(:point)
  var cpu = Cpu.new(program)
  expect cpu.run(4, View {}) == :finished
  expect cpu.registers == Registers { x: 0xff00 | u16(op(:jump)), pc: 2 }
}

test "a byte that isn't an opcode crashes the handheld" {
  cpu = ran([op(:nop), u8(Opcode.all.size)])
  expect cpu.activity == :crashed and cpu.registers.pc == 1
}

test "the processor pauses after a command, and before a read that it can't answer" {
  var cpu = Cpu.new([op(:set), 9, op(:send), op(:status), op(:receive)])
  expect cpu.run(100, View {}) == :gave(:send(9)) and cpu.cycle == 3
  expect cpu.run(100, View {}) == :needs(:status) and cpu.cycle == 3
  expect cpu.run(100, View { status: Reading { value: 2, until: 4 } }) == :needs(:register)
  expect cpu.registers.a == 2 and cpu.cycle == 4
}

test "a wait sleeps for as long as the port is known to be busy" {
  var cpu = Cpu.new([op(:wait)])
  busy = View { status: Reading { from: 800, until: 500 } }
  expect cpu.run(300, busy) == :finished and cpu.cycle == 300
  expect cpu.run(900, busy) == :needs(:status) and cpu.cycle == 500
  expect cpu.run(900, View { status: Reading { value: 0, until: 501 } }) == :finished
  expect cpu.registers.is_zero and cpu.cycle == 501
}
