// A live link in worked cases, through the calls that a user has.

import cablelink { CutOff, Event, Handheld, Link, LinkError, ProgramTooLarge, Pull, Pulse }
import cablelink { Mode, Port, Registers, Setup, Side, State, Swap }
import ./setups { megahertz_pair, unplugged }
import ../assembler { assemble }

const keep_answer = "wait\nreceive\nstore 0x100\nhalt"
const listener = "set 0x3c\nlisten\n{keep_answer}"

fn one_byte() -> Setup { megahertz_pair("set 0xa5\nsend\n{keep_answer}", listener) }

// All nine entries for a byte that left swaps for 0x3c. The first pulse is in the cycle `first`.
fn swap_entries(sent: u8 = 0xa5, first: Int = 12) -> List<Event> {
  var entries = List.filled_by(8, at => Event.pulse(Pulse {
    sender: :left,
    cycle: first + 10 * at,
    sent: (sent >> (7 - at)) % 2 == 1,
    answer: (0x3c >> (7 - at)) % 2 == 1,
  }))

  entries.push(:swapped(Swap { sender: :left, sent, answer: 0x3c }))
  entries
}

// Everything that looking can tell.
fn looks(link: Link) -> (Duration, Bool, Int, State, State) {
  (link.time(), link.is_plugged_in(), link.switches(), link.state(:left), link.state(:right))
}

test "a byte can straddle several advances" {
  var link = Link.new(one_byte())
  expect link.advance(42us) == swap_entries()[..3]
  expect link.state(:left).port.mode == :sending
  expect (link.state(:left).port.register, link.state(:right).port.register) == (0x29, 0xe5)

  before = looks(link)
  expect link.advance(0s) == []
  expect looks(link) == before

  expect link.advance(1us) == swap_entries()[3..4]
  expect link.advance(57us) == swap_entries()[4..]
  expect link.time() == 100us
  for (side, byte) in [(Side.left, 0x3c), (Side.right, 0xa5)] {
    state = link.state(side)
    expect (state.activity, state.cycle) == (:halted, 87) and state.memory[0x100] == byte
  }
}

test "a listener that leaves in mid-byte has still answered, wherever the time is cut" {
  sender = "set 0xa5\nsend\n{keep_answer}"
  leaver = "set 0x12\nlisten\ncount 12\nstay: repeat stay\n{each("stop", "listen", "send")}"
  setup = if each(true, false) {
    megahertz_pair(sender, leaver)
  } else {
    megahertz_pair(leaver, sender)
  }

  whole = cablelink.run(setup, 130us)
  expect [whole.left, whole.right].any(state => state.memory[0x100] == 0x1f)

  var link = Link.new(setup), log = List<Event>()
  for _ in 0..130 { log.append(link.advance(1us)) }
  expect log == whole.log and link.state(:left) == whole.left and link.state(:right) == whole.right
}

fn left_cut_off(pulses: Int) -> Event { :cut_off(CutOff { sender: :left, pulses }) }

fn ports(link: Link) -> List<(Mode, u8)> {
  Side.all.map(side => (link.state(side).port.mode, link.state(side).port.register))
}

test "a tug at the last pulse breaks the byte" {
  var link = Link.new(one_byte())
  expect link.advance(82us) == swap_entries()[..7]

  before = looks(link)
  link.pull(Pull { at: 82us })
  link.plug_in()
  expect link.advance(0s) == []
  expect looks(link) == before

  expect link.advance(20us) == [:unplugged(82us), left_cut_off(7), :plugged_in(82us)]
  expect ports(link) == [(:pulled, 0x9e), (:pulled, 0x52)]
}

test "a tug just after the last pulse leaves the byte swapped" {
  var link = Link.new(one_byte())
  expect link.advance(83us) == swap_entries()
  link.pull(Pull { at: 83us })
  link.plug_in()
  expect link.advance(20us) == [:unplugged(83us), :plugged_in(83us)]
  expect ports(link) == [(:done, 0x3c), (:done, 0xa5)]
}

test "a pull on two senders cuts off left's byte, and then right's" {
  setup = megahertz_pair("set 0xf0\nsend\nhalt", "set 0x0f\nsend\nhalt")
  var link = Link.new(Setup { ..setup, pulls: [Pull { at: 35us, lasting: 0s }] })
  pulses = [12, 22, 32].flat_map(cycle => Side.all.map(sender => Event.pulse(Pulse {
    sender,
    cycle,
    sent: sender == :left,
    answer: none,
  })))

  right_cut_off = Event.cut_off(CutOff { sender: :right, pulses: 3 })
  expect link.advance(100us)
    == pulses + [:unplugged(35us), left_cut_off(3), right_cut_off, :plugged_in(35us)]
  expect ports(link) == [(:pulled, 0x87), (:pulled, 0x7f)]
}

test "a new pull joins one that ends just now, and plugging in leaves later ones" {
  pulls = [Pull { at: 5us, lasting: 15us }, Pull { at: 60us, lasting: 10us }]
  var link = Link.new(Setup { ..one_byte(), pulls })
  expect link.advance(20us) == [:unplugged(5us), left_cut_off(0)]
  expect not link.is_plugged_in()
  link.pull(Pull { at: 20us })
  expect link.advance(10us) == []
  link.plug_in()
  expect not link.is_plugged_in()
  expect link.advance(70us) == [:plugged_in(30us), :unplugged(60us), :plugged_in(70us)]
  expect link.is_plugged_in()
}

test "plugging in does nothing if no pull has started" {
  var link = Link.new(Setup { ..one_byte(), pulls: [Pull { at: 90us }] })
  _ = link.advance(42us)
  link.plug_in()
  expect link.advance(58us) == swap_entries()[3..] + [:unplugged(90us)]
}

test "a button is seen by the first load that starts after it's written" {
  waits_for_button = "again: load 0x200\ncompare 0\njump_zero again\nsend\n{keep_answer}"
  var link = Link.new(megahertz_pair(waits_for_button, listener))
  expect link.advance(1_000_001us) == []
  link.write(:left, 0x200, [7])
  expect link.advance(1ms) == swap_entries(7, 1_000_026)
  for side in Side.all {
    expect (link.state(side).activity, link.state(side).cycle) == (:halted, 1_000_101)
  }
}

test "a write can replace a hot loop's code, or the `wait` that a handheld is asleep on" {
  fills = "again: point 0x1000\ncount 200\nfill: set 1\nstore_x\ninc_x\nrepeat fill\njump again"
  var link = Link.new(megahertz_pair(fills, "listen\nwait\nhalt"))
  _ = link.advance(1s)
  link.write(:left, 6, [2])
  link.write(:right, 1, [1])
  _ = link.advance(700us)

  (left, right) = (link.state(:left), link.state(:right))
  for address in 0x1000..=0x10c7 {
    expect left.memory[address] == if 0x102d <= address <= 0x1090 { 2 } else { 1 }
  }

  expect (right.activity, right.cycle, right.port.mode) == (:halted, 1_000_001, :listening)
}

test "a write to the stack changes where a sleeping subroutine returns to" {
  source = "listen\ncall sleep\nhalt\nset 7\nstore 0x100\nhalt\nsleep: wait\nret"
  var link = Link.new(megahertz_pair(source, "halt"))
  _ = link.advance(100us)
  asleep = link.state(:left)
  expect (asleep.activity, asleep.registers.pc, asleep.registers.sp) == (:running, 11, 0xfffe)

  link.write(:left, 0xfffe, [5])
  link.pull(Pull { at: 100us, lasting: 0s })
  expect link.advance(100us) == [:unplugged(100us), :plugged_in(100us)]
  left = link.state(:left)
  expect (left.activity, left.cycle, left.registers.pc) == (:halted, 107, 10)
  expect (left.memory[0x100], left.port.mode) == (7, :pulled)
}

test "a handheld that has halted or crashed stays so, whatever is written" {
  var link = Link.new(megahertz_pair("halt", "bytes 0xff"))
  _ = link.advance(1us)
  for side in Side.all { link.write(side, 0, assemble("send")) }
  expect link.advance(1ms) == []
  expect (link.state(:left).activity, link.state(:right).activity) == (:halted, :crashed)
  expect link.state(:left).memory[0] == 27 and link.state(:right).cycle == 0
}

test "a copy made in mid-byte can be rewound to" {
  var link = Link.new(one_byte())
  _ = link.advance(42us)
  var saved = copy link

  link.pull(Pull { at: 42us })
  link.write(:left, 0x300, [9])
  expect link.advance(58us) == [:unplugged(42us), left_cut_off(3)]

  before = looks(link)
  expect saved.advance(58us) == swap_entries()[3..]
  expect saved.state(:left).memory[0x300] == 0 and link.state(:left).memory[0x300] == 9
  expect looks(link) == before
}

test "a refusal leaves the link as it was" {
  var link = Link.new(one_byte())
  _ = link.advance(42us)
  before = looks(link)
  expect link.advance(-1us) fails :negative_advance
  expect link.advance((1 << 62) * 1us) fails :too_long
  expect link.pull(Pull { at: 41us }) fails :pull_in_the_past
  expect link.pull(Pull { at: 50us, lasting: -1us }) fails :negative_pull
  for address in [0xffff, -1, Int.max_value(), Int.min_value()] {
    expect link.write(:left, address, [1, 2]) fails :outside_memory
  }

  expect link.write(:left, 0x10001, []) fails :outside_memory
  link.write(:left, 0x10000, [])
  expect looks(link) == before

  link.write(:left, 0xffff, [1])
  expect link.state(:left).memory[0xffff] == 1 and link.state(:right).memory[0xffff] == 0
  expect link.advance(58us) == swap_entries()[3..]
}

test "a write can fill all of memory, but no more" {
  var link = Link.new(one_byte())
  expect link.write(:right, 0, List.filled(65_537, u8(1))) fails :outside_memory
  link.write(:right, 0, List.filled(65_536, u8(1)))
  expect link.state(:right).memory.all(byte => byte == 1)
}

test "a refusal says what's wrong" {
  expect LinkError.all.map(reason => "{reason}") == [
    "a link can't advance by a negative duration",
    "a link can't go on for longer than 2^62 cycles or 2^60 microseconds",
    "a pull can't start before the link's present time",
    "a pull can't last a negative time",
    "a write has to lie wholly inside the 65536 bytes of memory",
  ]
}

test "a new link looks like a run of no time" {
  setup = unplugged(one_byte())
  outcome = cablelink.run(setup, 0s)
  expect looks(Link.new(setup)) == (0s, true, 0, outcome.left, outcome.right)
}

test "a link is refused for the same reasons as a run" {
  var setup = Setup { ..one_byte(), pulls: [Pull { at: 1s }, Pull { at: 1s, lasting: -1us }] }
  expect Link.new(setup) fails :invalid_pull(1)
  setup.pulls = [Pull { at: -1us }]
  expect Link.new(setup) fails :invalid_pull(0)
  setup.right.program = List.filled(65_537, u8(1))
  expect Link.new(setup) fails ProgramTooLarge { side: :right }
}

test "a link can last just as long as a run, whichever of its limits comes first" {
  (hertz, longest) = each((1 << 31, Duration.from_seconds(1 << 31)), (1_000_000, (1 << 60) * 1us))
  var setup = megahertz_pair("listen\nwait", "listen\nwait")
  (setup.right.hertz, setup.pulls) = (u32(hertz), [Pull { at: longest - 2us }])
  var link = Link.new(setup)
  expect link.advance(longest - 1us) == [:unplugged(longest - 2us)]
  expect link.advance(2us) fails :too_long
  expect link.advance(1us) == []
  expect link.advance(1us) fails :too_long
  expect link.advance(0s) == []
  expect link.time() == longest and not link.is_plugged_in()
  expect link.state(:right) == cablelink.run(setup, longest).right
}

test "the first advance switches as a run does, and each later one goes on with the same side" {
  setup = megahertz_pair("spin: jump spin", "spin: jump spin")
  var link = Link.new(setup)
  for count in 1..=5 {
    _ = link.advance(10ms)
    expect link.switches() == count
  }

  link = Link.new(one_byte())
  _ = link.advance(1ms)
  expect link.switches() == cablelink.run(one_byte(), 1ms).switches
}

fn reset_both(edit link: Link) {
  for side in Side.all { link.reset(side) }
}

fn has_halted(link: Link, side: Side, cycle: Int) -> Bool {
  (link.state(side).activity, link.state(side).cycle) == (:halted, cycle)
}

// What a reset should make of `before`.
fn restarted(before: State, cycle: Int) -> State {
  State { memory: before.memory, registers: Registers {}, port: Port {}, activity: :running, cycle }
}

// The same pulses with no answer from the one numbered `from` on, and then `unanswered`.
fn unanswered_entries(from: Int, first: Int = 12) -> List<Event> {
  var entries = swap_entries(first: first)
  for at in from..8 {
    if edit entries[at] is :pulse(pulse) { pulse.answer = none }
  }

  entries[8] = :unanswered(:left)
  entries
}

test "two handhelds that are reset trade again, and keep their memories" {
  var link = Link.new(one_byte())
  _ = link.advance(100us)
  (time, is_plugged_in, switches, left, right) = looks(link)
  expect (left.memory[0x100], right.memory[0x100]) == (0x3c, 0xa5)

  reset_both(edit link)
  expect looks(link) == (time, is_plugged_in, switches, restarted(left, 100), restarted(right, 100))

  link.write(:left, 1, [0x11])
  expect link.advance(100us) == swap_entries(0x11, 112)
  expect has_halted(link, :left, 187) and has_halted(link, :right, 187)
  expect link.state(:right).memory[0x100] == 0x11
}

test "resetting one handheld leaves the other as it was" {
  var link = Link.new(one_byte())
  _ = link.advance(100us)
  right = link.state(:right)
  link.reset(:left)
  expect link.advance(100us) == unanswered_entries(0, 112)
  expect has_halted(link, :left, 187) and link.state(:left).memory[0x100] == 0xff
  expect link.state(:right) == right and has_halted(link, :right, 87)
  expect ports(link)[1] == (:done, 0xa5)
}

test "a reset starts a crashed handheld on whatever its memory now holds" {
  var link = Link.new(megahertz_pair("bytes 0xff", "halt"))
  _ = link.advance(10us)
  expect (link.state(:left).activity, link.state(:left).cycle) == (:crashed, 0)

  link.reset(:left)
  _ = link.advance(10us)
  expect (link.state(:left).activity, link.state(:left).cycle) == (:crashed, 10)

  link.reset(:left)
  link.write(:left, 0, assemble("set 5\nstore 0x100\nhalt"))
  _ = link.advance(10us)
  expect has_halted(link, :left, 25) and link.state(:left).memory[0x100] == 5
}

test "a reset drops the cycles that an instruction had left, and keeps its work" {
  var setup = megahertz_pair("load 0x100\nadd 1\nstore 0x100\ncall spin\nspin: jump spin", "halt")
  setup.left.hertz = 4_194_304
  var link = Link.new(setup)
  _ = link.advance(1ms)
  before = link.state(:left)
  expect (before.cycle, before.memory[0x100], before.registers.sp) == (4196, 1, 0xfffe)

  for _ in 0..2 {
    link.reset(:left)
    expect link.state(:left) == restarted(before, 4195) and link.state(:left).memory[0xfffe] == 11
  }

  _ = link.advance(1ms)
  expect link.state(:left).cycle == 8391 and link.state(:left).memory[0x100] == 2
}

test "a reset wakes a sleeper" {
  sleeper = "load 0x200\ncompare 0\njump_nonzero out\nlisten\nwait\nout: halt"
  var link = Link.new(megahertz_pair("halt", sleeper))
  expect link.advance(50us) == []
  expect link.state(:right).registers.pc == 9 and link.state(:right).port.mode == :listening

  link.write(:right, 0x200, [1])
  link.reset(:right)
  expect link.advance(50us) == []
  expect has_halted(link, :right, 58) and link.state(:right).port.mode == :idle
}

test "a reset leaves the cable out" {
  var link = Link.new(Setup { ..one_byte(), pulls: [Pull { at: 0s, lasting: 150us }] })
  expect link.advance(100us) == [:unplugged(0s)]
  expect has_halted(link, :left, 8) and has_halted(link, :right, 8)
  expect ports(link) == [(:pulled, 0xa5), (:pulled, 0x3c)]

  reset_both(edit link)
  expect ports(link) == [(:idle, 0), (:idle, 0)] and not link.is_plugged_in()
  expect link.advance(100us) == [:plugged_in(150us)]
  expect has_halted(link, :left, 108) and has_halted(link, :right, 108)
  expect ports(link) == [(:pulled, 0xa5), (:pulled, 0x3c)]

  reset_both(edit link)
  expect link.advance(100us) == swap_entries(first: 212)
}

test "a reset changes nothing on a new link, or on a copy" {
  var link = Link.new(one_byte())
  reset_both(edit link)
  expect looks(link) == looks(Link.new(one_byte()))

  _ = link.advance(100us)
  var saved = copy link
  reset_both(edit link)
  expect saved.advance(100us) == []
  expect has_halted(saved, :left, 87) and has_halted(saved, :right, 87)
}

test "resetting a sender in mid-byte cuts the byte off, and the next one can't complete it" {
  var link = Link.new(one_byte())
  _ = link.advance(42us)
  for _ in 0..each(1, 2) { link.reset(:left) }
  expect ports(link) == [(:idle, 0), (:pulled, 0xe5)] and link.is_plugged_in()
  expect link.advance(0s) == []
  expect link.advance(100us) == [left_cut_off(3)] + unanswered_entries(0, 54)
  expect ports(link) == [(:unanswered, 0xff), (:pulled, 0xe5)] and has_halted(link, :right, 47)
}

test "a listener that has had no pulse of a reset sender's byte gets the next one" {
  var link = Link.new(one_byte())
  _ = link.advance(12us)
  link.reset(:left)
  expect ports(link) == [(:idle, 0), (:listening, 0x3c)]
  expect link.advance(100us) == [left_cut_off(0)] + swap_entries(first: 24)
}

test "a listener that's reset answers no pulse from then on, however slow its clock" {
  var setup = megahertz_pair("set 0xa5\nsend\n{keep_answer}", listener), answered = each(1..8)
  setup.right.hertz = each(1_000_000, 250_000)
  var link = Link.new(setup)

  // The reset is at the very time of a pulse, or just after the one before.
  var log = link.advance((each(12, 3) + 10 * answered) * 1us)
  left = link.state(:left)
  link.reset(:right)
  expect link.state(:left) == left

  log.append(link.advance(100us))
  expect log == unanswered_entries(answered)
  expect ports(link) == [(:unanswered, 0x3c | (u8(0xff) >> answered)), (:listening, 0x3c)]
}

test "a reset just after the last pulse leaves the byte swapped" {
  side = each(Side.all)
  var link = Link.new(one_byte())
  expect link.advance(83us) == swap_entries()
  link.reset(side)
  expect link.advance(5us) == []
  expect link.state(side.other()).port.mode == :done and has_halted(link, side.other(), 87)
}

test "resets come before a pull at the same time, and left's before right's" {
  var link = Link.new(megahertz_pair("send", "send"))
  _ = link.advance(25us)
  link.pull(Pull { at: 25us })
  first = each(Side.all)
  for side in [first, first.other()] { link.reset(side) }
  expect link.advance(1us)
    == [left_cut_off(2), :cut_off(CutOff { sender: :right, pulses: 2 }), :unplugged(25us)]
}

test "a reset works at a link's very last time" {
  var setup = megahertz_pair("halt", "listen\nwait")
  setup.right.hertz = 1 << 31
  var link = Link.new(setup)
  _ = link.advance(Duration.from_seconds(1 << 31) - 1us)
  link.reset(:right)
  _ = link.advance(1us)
  expect link.state(:right).port.mode == :listening
  link.reset(:right)
  expect link.state(:right) == restarted(link.state(:right), 1 << 62)
}
