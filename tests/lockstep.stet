// The plain version, which alternates the handhelds one cycle at a time. It takes only types from
// the package, and must never share its code: a slip would then be in both.

import cablelink { CutOff, Event, Handheld, Outcome, Port, Pull, Pulse, Registers }
import cablelink { Setup, Side, State, Swap }

// `countdown` is the cycles until a sender's next pulse. `lost_byte` is one that a reset cut off,
// and that isn't in the log yet.
data Machine { side: Side, state: State, countdown: Int = 0, lost_byte: CutOff? = none }

data World { setup: Setup, is_cable_in: Bool = true, log: List<Event> = [] }

// It refuses nothing, so give it only what a real link would accept.
pub type Link {
  world: World,
  left: Machine,
  right: Machine,
  pub readonly time: Duration = 0s,
  left_cycle: Int = 0,
  right_cycle: Int = 0,
  last_side: Side = :left,
  switches: Int = 0,
}

pub fn run(setup: Setup, duration: Duration) -> Outcome {
  var link = Link.new(setup)
  log = link.advance(duration)
  Outcome { left: link.left.state, right: link.right.state, log, switches: link.switches }
}

pub fn Link.new(setup: Setup) -> Link {
  Link { world: World { setup }, left: boot(setup.left, :left), right: boot(setup.right, :right) }
}

pub fn Link.advance(edit self, duration: Duration) -> List<Event> {
  if duration > 0s {
    for lost in [@left.lost_byte.take(), @right.lost_byte.take()] {
      if lost is some(byte) { @world.log.push(:cut_off(byte)) }
    }
  }

  var times = cable_times(@world.setup.pulls, @time, @time + duration)
  @time += duration
  (left_hertz, right_hertz) = (i128(@world.setup.left.hertz), i128(@world.setup.right.hertz))
  loop {
    is_left_next = @left_cycle * right_hertz <= @right_cycle * left_hertz
    (cycle, hertz) = if is_left_next {
      (@left_cycle, left_hertz)
    } else {
      (@right_cycle, right_hertz)
    }

    while times.last() is some(time) and has_come(time, cycle, hertz) {
      @world.check_cable(time, edit @left, edit @right)
      _ = times.pop()
    }

    if has_come(@time, cycle, hertz) { break }

    side: Side = if is_left_next { :left } else { :right }
    @switches += Int(side != @last_side)
    @last_side = side
    if is_left_next {
      @world.tick(edit @left, edit @right, cycle)
      @left_cycle += 1
    } else {
      @world.tick(edit @right, edit @left, cycle)
      @right_cycle += 1
    }
  }

  replace(edit @world.log, [])
}

pub fn Link.pull(edit self, pull: Pull) { @world.setup.pulls.push(pull) }

pub fn Link.plug_in(edit self) {
  for edit pull in @world.setup.pulls {
    if pull.at <= @time and (end_of(pull) else @time + 1us) > @time {
      pull.lasting = @time - pull.at
    }
  }
}

pub fn Link.write(edit self, side: Side, address: Int, bytes: [u8]) {
  edit machine = if side == :left { @left } else { @right }
  for at, byte in bytes { machine.state.memory[address + at] = byte }
}

pub fn Link.reset(edit self, side: Side) {
  match side {
    :left => restart(edit @left, edit @right.state.port, @left_cycle)
    :right => restart(edit @right, edit @left.state.port, @right_cycle)
  }
}

fn restart(edit machine: Machine, edit far: Port, cycle: Int) {
  if machine.state.port.mode == :sending {
    machine.lost_byte = CutOff { sender: machine.side, pulses: machine.state.port.pulses }
    if far.mode == :receiving { far.mode = :pulled }
  }

  edit state = machine.state
  (state.registers, state.port, state.activity) = (Registers {}, Port {}, :running)
  state.cycle = cycle
}

// The setup with every pull so far, as plugging in has left them.
pub fn Link.setup(self) -> read Setup { @world.setup }

pub fn Link.state(self, side: Side) -> read State {
  if side == :left { @left.state } else { @right.state }
}

pub fn Link.is_plugged_in(self) -> Bool { @world.is_cable_in }

fn boot(handheld: Handheld, side: Side) -> Machine {
  var memory = copy handheld.program
  memory.grow_to(65_536, 0)
  state = State { memory, registers: Registers {}, port: Port {}, activity: :running, cycle: 0 }
  Machine { side, state }
}

fn has_come(time: Duration, cycle: Int, hertz: i128) -> Bool {
  time.micros() * hertz <= i128(cycle) * 1_000_000
}

// Every time in `from..until` at which the cable might change, latest first.
fn cable_times(pulls: [Pull], from: Duration, until: Duration) -> List<Duration> {
  all = pulls.map(pull => pull.at) + pulls.filter_map(pull => end_of(pull))
  var times = all.filter(time => from <= time < until).sorted().reversed()
  times.dedup()
  times
}

fn end_of(pull: Pull) -> Duration? { pull.at + try pull.lasting }

fn World.check_cable(edit self, time: Duration, edit left: Machine, edit right: Machine) {
  if @is_cable_in {
    @log.push(:unplugged(time))
    @cut_off(edit left)
    @cut_off(edit right)
  }

  @is_cable_in =
    not @setup.pulls.any(pull => pull.at <= time and time < (end_of(pull) else time + 1us))
  if @is_cable_in { @log.push(:plugged_in(time)) }
}

fn World.cut_off(edit self, edit machine: Machine) {
  edit socket = machine.state.port
  if socket.mode == :sending {
    @log.push(:cut_off(CutOff { sender: machine.side, pulses: socket.pulses }))
  }

  if socket.mode is :sending | :listening | :receiving { socket.mode = :pulled }
}

fn World.tick(edit self, edit machine: Machine, edit other: Machine, cycle: Int) {
  if machine.state.port.mode == :sending {
    machine.countdown -= 1
    if machine.countdown == 0 {
      machine.countdown = @setup.cycles_per_pulse
      @pulse(edit machine.state.port, edit other.state.port, machine.side, cycle)
    }
  }

  if machine.state.activity == :running and machine.state.cycle == cycle { @execute(edit machine) }
}

fn World.pulse(edit self, edit near: Port, edit far: Port, sender: Side, cycle: Int) {
  if near.pulses == 0 and far.mode == :listening { far.mode = :receiving }

  sent = near.register / 128
  answer = if far.mode == :receiving { far.register / 128 } else { 1 }
  near.register = near.register % 128 * 2 + answer
  near.pulses += 1
  var pulse_entry = Pulse { sender, cycle, sent: sent == 1, answer: none }
  if far.mode == :receiving {
    far.register = far.register % 128 * 2 + sent
    far.pulses += 1
    pulse_entry.answer = answer == 1
  }

  @log.push(:pulse(pulse_entry))
  if near.pulses < 8 { return }

  if far.mode == :receiving {
    (near.mode, far.mode) = (:done, :done)
    @log.push(:swapped(Swap { sender, sent: near.offered, answer: far.offered }))
  } else {
    near.mode = :unanswered
    @log.push(:unanswered(sender))
  }
}

fn World.execute(self, edit machine: Machine) {
  edit state = machine.state
  var r = state.registers
  opcode = state.memory[r.pc]
  byte = Int(state.memory[r.pc +% 1])
  address = u16(byte + 256 * Int(state.memory[r.pc +% 2]))
  size = match opcode {
    2 | 10 | 11 | 19 => 2
    3..=5 | 20..=25 => 3
    else => 1
  }

  (a, b) = (Int(r.a), Int(r.b))
  r.pc = r.pc +% u16(size)
  match opcode {
    0 | 34..=255 => {
      state.activity = if opcode == 0 { :halted } else { :crashed }
      return
    }
    1 => {}
    2 => r.a = u8(byte)
    3 => r.a = state.memory[address]
    4 => state.memory[address] = r.a
    5 => r.x = address
    6 => r.a = state.memory[r.x]
    7 => state.memory[r.x] = r.a
    8 => r.x = r.x +% 1
    9 => (r.a, r.b) = (u8(b), u8(a))
    10 => settle(edit r, a + byte)
    11 => (r.is_zero, r.has_carry) = (a == byte, a < byte)
    12 => settle(edit r, a + b)
    13 => settle(edit r, a - b)
    14 => settle(edit r, a & b)
    15 => settle(edit r, a | b)
    16 => settle(edit r, a ^ b)
    17 => settle(edit r, a * 2)
    18 => settle(edit r, a / 2 + a % 2 * 256)
    19 => r.c = u8(byte)
    20 => {
      r.c = r.c -% 1
      if r.c != 0 { r.pc = address }
    }
    21 => r.pc = address
    22 => if r.is_zero { r.pc = address }
    23 => if not r.is_zero { r.pc = address }
    24 => if r.has_carry { r.pc = address }
    25 => {
      state.memory[r.sp -% 1] = u8(r.pc / 256)
      state.memory[r.sp -% 2] = u8(r.pc % 256)
      (r.pc, r.sp) = (address, r.sp -% 2)
    }
    26 => {
      r.pc = u16(state.memory[r.sp]) + 256 * u16(state.memory[r.sp +% 1])
      r.sp = r.sp +% 2
    }
    27..=29 => if state.port.mode != :sending {
      state.port = Port { mode: :pulled, offered: r.a, register: r.a }
      if @is_cable_in {
        state.port.mode = if opcode == 27 { :sending } else { :listening }
      }

      if opcode == 29 { state.port = Port {} }
      machine.countdown = @setup.cycles_per_pulse
    }
    30 => settle(edit r, status_of(state.port))
    31 => if status_of(state.port) == 2 {
      r = state.registers
    } else {
      settle(edit r, status_of(state.port))
    }
    32 => r.a = state.port.register
    33 => (r.x, r.y) = (r.y, r.x)
  }

  state.registers = r
  state.cycle += size
}

fn settle(edit r: Registers, exact: Int) {
  r.a = u8(exact.floor_mod(256))
  (r.is_zero, r.has_carry) = (r.a == 0, exact != r.a)
}

fn status_of(socket: Port) -> Int {
  match socket.mode {
    :done => 0
    :idle => 1
    :listening | :receiving | :sending => 2
    :unanswered => 3
    :pulled => 4
  }
}
