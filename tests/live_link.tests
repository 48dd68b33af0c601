// A live link in worked cases, through the calls that a user has.

import cablelink { CutOff, Event, Handheld, Link, LinkError, ProgramTooLarge, Pull, Pulse }
import cablelink { Mode, Setup, Side, State, Swap }
import ../assembler { assemble }

fn pair(left: Str, right: Str) -> Setup {
  Setup {
    left: Handheld { program: assemble(left), hertz: 1_000_000 },
    right: Handheld { program: assemble(right), hertz: 1_000_000 },
    cycles_per_pulse: 10,
  }
}

const keep_answer = "wait\nreceive\nstore 0x100\nhalt"
const listener = "set 0x3c\nlisten\n{keep_answer}"

fn one_byte() -> Setup { pair("set 0xa5\nsend\n{keep_answer}", listener) }

// All nine entries for a byte that left swaps for 0x3c. The first pulse is in the cycle `first`.
fn swap_entries(sent: u8 = 0xa5, first: Int = 12) -> List<Event> {
  var entries = List.filled_by(8, at => Event.pulse(Pulse {
    sender: :left,
    cycle: first + 10 * at,
    sent: (sent >> (7 - at)) % 2 == 1,
    answer: (0x3c >> (7 - at)) % 2 == 1,
  }))

  entries.push(:swapped(Swap { sender: :left, sent, answer: 0x3c }))
  entries
}

// Everything that looking can tell.
fn looks(link: Link) -> (Duration, Bool, Int, State, State) {
  (link.time(), link.is_plugged_in(), link.switches(), link.state(:left), link.state(:right))
}

test "a byte can straddle several advances" {
  var link = Link.new(one_byte())
  expect link.advance(42us) == swap_entries()[..3]
  expect link.state(:left).port.mode == :sending
  expect (link.state(:left).port.register, link.state(:right).port.register) == (0x29, 0xe5)

  before = looks(link)
  expect link.advance(0s) == []
  expect looks(link) == before

  expect link.advance(1us) == swap_entries()[3..4]
  expect link.advance(57us) == swap_entries()[4..]
  expect link.time() == 100us
  for (side, byte) in [(Side.left, 0x3c), (Side.right, 0xa5)] {
    state = link.state(side)
    expect (state.activity, state.cycle) == (:halted, 87) and state.memory[0x100] == byte
  }
}

test "a listener that leaves in mid-byte has still answered, wherever the time is cut" {
  sender = "set 0xa5\nsend\n{keep_answer}"
  leaver = "set 0x12\nlisten\ncount 12\nstay: repeat stay\n{each("stop", "listen", "send")}"
  setup = if each(true, false) { pair(sender, leaver) } else { pair(leaver, sender) }
  whole = cablelink.run(setup, 130us)
  expect [whole.left, whole.right].any(state => state.memory[0x100] == 0x1f)

  var link = Link.new(setup), log = List<Event>()
  for _ in 0..130 { log.append(link.advance(1us)) }
  expect log == whole.log and link.state(:left) == whole.left and link.state(:right) == whole.right
}

fn left_cut_off(pulses: Int) -> Event { :cut_off(CutOff { sender: :left, pulses }) }

fn ports(link: Link) -> List<(Mode, u8)> {
  Side.all.map(side => (link.state(side).port.mode, link.state(side).port.register))
}

test "a tug at the last pulse breaks the byte" {
  var link = Link.new(one_byte())
  expect link.advance(82us) == swap_entries()[..7]

  before = looks(link)
  link.pull(Pull { at: 82us })
  link.plug_in()
  expect link.advance(0s) == []
  expect looks(link) == before

  expect link.advance(20us) == [:unplugged(82us), left_cut_off(7), :plugged_in(82us)]
  expect ports(link) == [(:pulled, 0x9e), (:pulled, 0x52)]
}

test "a tug just after the last pulse doesn't" {
  var link = Link.new(one_byte())
  expect link.advance(83us) == swap_entries()
  link.pull(Pull { at: 83us })
  link.plug_in()
  expect link.advance(20us) == [:unplugged(83us), :plugged_in(83us)]
  expect ports(link) == [(:done, 0x3c), (:done, 0xa5)]
}

test "a new pull joins one that ends just now, and plugging in leaves later ones" {
  pulls = [Pull { at: 5us, lasting: 15us }, Pull { at: 60us, lasting: 10us }]
  var link = Link.new(Setup { ..one_byte(), pulls })
  expect link.advance(20us) == [:unplugged(5us), left_cut_off(0)]
  expect not link.is_plugged_in()
  link.pull(Pull { at: 20us })
  expect link.advance(10us) == []
  link.plug_in()
  expect not link.is_plugged_in()
  expect link.advance(70us) == [:plugged_in(30us), :unplugged(60us), :plugged_in(70us)]
  expect link.is_plugged_in()
}

test "plugging in does nothing if no pull has started" {
  var link = Link.new(Setup { ..one_byte(), pulls: [Pull { at: 90us }] })
  _ = link.advance(42us)
  link.plug_in()
  expect link.advance(58us) == swap_entries()[3..] + [:unplugged(90us)]
}

test "a button is seen by the first load that starts after it's written" {
  waits_for_button = "again: load 0x200\ncompare 0\njump_zero again\nsend\n{keep_answer}"
  var link = Link.new(pair(waits_for_button, listener))
  expect link.advance(1_000_001us) == []
  link.write(:left, 0x200, [7])
  expect link.advance(1ms) == swap_entries(7, 1_000_026)
  for side in Side.all {
    expect (link.state(side).activity, link.state(side).cycle) == (:halted, 1_000_101)
  }
}

test "a write can replace a hot loop's code, or the `wait` that a handheld is asleep on" {
  fills = "again: point 0x1000\ncount 200\nfill: set 1\nstore_x\ninc_x\nrepeat fill\njump again"
  var link = Link.new(pair(fills, "listen\nwait\nhalt"))
  _ = link.advance(1s)
  link.write(:left, 6, [2])
  link.write(:right, 1, [1])
  _ = link.advance(700us)

  (left, right) = (link.state(:left), link.state(:right))
  for address in 0x1000..=0x10c7 {
    expect left.memory[address] == if 0x102d <= address <= 0x1090 { 2 } else { 1 }
  }

  expect (right.activity, right.cycle, right.port.mode) == (:halted, 1_000_001, :listening)
}

test "a write ends a polling loop or a retry whose turns were being skipped" {
  use_port = each("status", "send")
  setup = pair("top: {use_port}\nload 0x200\ncompare 0\njump_zero top", "")
  var link = Link.new(Setup { ..setup, pulls: [Pull { at: 0s }] })
  _ = link.advance(9h)
  link.write(:left, 0x200, [1])
  _ = link.advance(1h)
  expect link.state(:left).cycle == (9h).micros() + 9 and link.state(:left).activity == :halted
}

test "a handheld that has halted or crashed stays so, whatever is written" {
  var link = Link.new(pair("halt", "bytes 0xff"))
  _ = link.advance(1us)
  for side in Side.all { link.write(side, 0, assemble("send")) }
  expect link.advance(1ms) == []
  expect (link.state(:left).activity, link.state(:right).activity) == (:halted, :crashed)
  expect link.state(:left).memory[0] == 27 and link.state(:right).cycle == 0
}

test "a copy made in mid-byte can be rewound to" {
  var link = Link.new(one_byte())
  _ = link.advance(42us)
  var saved = copy link

  link.pull(Pull { at: 42us })
  link.write(:left, 0x300, [9])
  expect link.advance(58us) == [:unplugged(42us), left_cut_off(3)]

  before = looks(link)
  expect saved.advance(58us) == swap_entries()[3..]
  expect saved.state(:left).memory[0x300] == 0 and link.state(:left).memory[0x300] == 9
  expect looks(link) == before
}

test "a refusal leaves the link as it was" {
  var link = Link.new(one_byte())
  _ = link.advance(42us)
  before = looks(link)
  expect link.advance(-1us) fails :negative_advance
  expect link.advance((1 << 62) * 1us) fails :too_long
  expect link.pull(Pull { at: 41us }) fails :pull_in_the_past
  expect link.pull(Pull { at: 50us, lasting: -1us }) fails :negative_pull
  for address in [0xffff, -1, Int.max_value(), Int.min_value()] {
    expect link.write(:left, address, [1, 2]) fails :outside_memory
  }

  expect link.write(:left, 0x10001, []) fails :outside_memory
  link.write(:left, 0x10000, [])
  expect looks(link) == before

  link.write(:left, 0xffff, [1])
  expect link.state(:left).memory[0xffff] == 1 and link.state(:right).memory[0xffff] == 0
  expect link.advance(58us) == swap_entries()[3..]
}

test "a write can fill all of memory, but no more" {
  var link = Link.new(one_byte())
  expect link.write(:right, 0, List.filled(65_537, u8(1))) fails :outside_memory
  link.write(:right, 0, List.filled(65_536, u8(1)))
  expect link.state(:right).memory.all(byte => byte == 1)
}

test "a refusal says what's wrong" {
  expect LinkError.all.map(reason => "{reason}") == [
    "a link can't advance by a negative duration",
    "a link can't go on for longer than 2^62 cycles or 2^60 microseconds",
    "a pull can't start before the link's present time",
    "a pull can't last a negative time",
    "a write has to lie wholly inside the 65536 bytes of memory",
  ]
}

test "a new link looks like a run of no time" {
  setup = Setup { ..one_byte(), pulls: [Pull { at: 0s }] }
  outcome = cablelink.run(setup, 0s)
  expect looks(Link.new(setup)) == (0s, true, 0, outcome.left, outcome.right)
}

test "a link is refused for the same reasons as a run" {
  var setup = Setup { ..one_byte(), pulls: [Pull { at: 1s }, Pull { at: 1s, lasting: -1us }] }
  expect Link.new(setup) fails :invalid_pull(1)
  setup.pulls = [Pull { at: -1us }]
  expect Link.new(setup) fails :invalid_pull(0)
  setup.right.program = List.filled(65_537, u8(1))
  expect Link.new(setup) fails ProgramTooLarge { side: :right }
}

test "a link can last just as long as a run, whichever of its limits comes first" {
  (hertz, longest) = each((1 << 31, Duration.from_seconds(1 << 31)), (1_000_000, (1 << 60) * 1us))
  var setup = pair("listen\nwait", "listen\nwait")
  (setup.right.hertz, setup.pulls) = (u32(hertz), [Pull { at: longest - 2us }])
  var link = Link.new(setup)
  expect link.advance(longest - 1us) == [:unplugged(longest - 2us)]
  expect link.advance(2us) fails :too_long
  expect link.advance(1us) == []
  expect link.advance(1us) fails :too_long
  expect link.advance(0s) == []
  expect link.time() == longest and not link.is_plugged_in()
  expect link.state(:right) == cablelink.run(setup, longest).right
}

test "the first advance switches as a run does, and each later one goes on with the same side" {
  setup = pair("spin: jump spin", "spin: jump spin")
  var link = Link.new(setup)
  for count in 1..=5 {
    _ = link.advance(10ms)
    expect link.switches() == count
  }

  link = Link.new(one_byte())
  _ = link.advance(1ms)
  expect link.switches() == cablelink.run(one_byte(), 1ms).switches
}
