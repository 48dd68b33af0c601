# cablelink
This Stet package emulates two invented handheld game machines that are joined by a cable, so that their programs can trade bytes. Each handheld is a small 8-bit computer with a clock of its own. The cable carries one bit at a time in each direction, and it can be pulled out at any moment.

A trade breaks if an emulator lets one handheld run too far ahead, and alternating them one cycle at a time is slow. So this package runs each one alone for as long as the other can't affect it, and only then *switches* to the other. You get the same result as single cycles would give, far sooner.

You can [run a trade](#run-a-trade) in one call, or [play a link](#play-a-link) a frame at a time. The rest of this page describes [the cable](#the-cable), [the instruction set](#the-instruction-set), [the limits](#limits) and [what's proved](#whats-proved-and-whats-only-tested). If you mean to change the package, start with ARCHITECTURE.md.

## Run a trade
Add the package with `stet add PATH/TO/THIS/FOLDER local/cablelink`. Then give `run` two programs, two clock rates, the times when the cable is pulled, and how long to run. Here the cable comes out in the middle of the first try, so both programs try again.

```stet
import local/cablelink { Handheld, Pull, Setup }
import local/cablelink/assembler { assemble }

// Offers a byte until it gets through, and then stores the answer at 0x100.
fn offer(command: Str, byte: u8) -> List<u8> {
  assemble("""
    again: set {byte}
           {command}
           wait
           jump_nonzero again
           receive
           store 0x100
    """)
}

fn main() {
  setup = Setup {
    left: Handheld { program: offer("send", 25), hertz: 4_194_304 },
    right: Handheld { program: offer("listen", 133), hertz: 4_190_000 },
    pulls: [Pull { at: 500us, lasting: 2ms }],
  }

  outcome = cablelink.run(setup, 1s)
  (left, right) = (outcome.left.memory[0x100], outcome.right.memory[0x100])
  Console.print("left has {left}, and right has {right}")
}
```

It prints:

```text
left has 133, and right has 25
```

The outcome has each handheld's memory, registers and port, a log of what crossed the cable, and the number of switches. demo/main.stet is a longer example, which trades two creatures and prints the log. Try it with `stet run demo/main.stet`.

## Play a link
A `Link` starts at time zero from the same `Setup`, and you advance it by any duration, as often as you like. However you cut the time, you get the machines and the log of one run with the same pulls. Between advances you can pull the cable, write to memory or reset a handheld.

```stet
import local/cablelink { Handheld, Link, Pull, Setup }
import local/cablelink/assembler { assemble }

// Once 0x200 isn't 0, offers it until it gets through, and then stores the answer at 0x100.
fn offer_button(command: Str) -> List<u8> {
  assemble("""
    again: load 0x200
           compare 0
           jump_zero again
           {command}
           wait
           jump_nonzero again
           receive
           store 0x100
    """)
}

fn main() {
  var link = Link.new(Setup {
    left: Handheld { program: offer_button("send"), hertz: 4_194_304 },
    right: Handheld { program: offer_button("listen"), hertz: 4_190_000 },
  })

  for frame in 0..60 {
    // This is where a game would read its players' input.
    if frame == 0 { link.write(:right, 0x200, [133]) }
    if frame == 10 { link.pull(Pull { at: link.time() }) }
    if frame == 20 { link.write(:left, 0x200, [25]) }
    if frame == 30 { link.plug_in() }

    for entry in link.advance(16_667us) {
      match entry {
        :unplugged(_) => Console.print("frame {frame}: the cable is out")
        :plugged_in(_) => Console.print("frame {frame}: the cable is in")
        :swapped(swap) => Console.print("frame {frame}: {swap.sent} for {swap.answer}")
        else => {}
      }
    }
  }

  Console.print("left has {link.state(:left).memory[0x100]}")
}
```

It prints:

```text
frame 10: the cable is out
frame 30: the cable is in
frame 30: 25 for 133
left has 133
```

| Call | What it does |
|-|-|
| `advance(duration)` | Runs what starts from now up to, but not at, the new time. It returns the log's entries for that time, and doesn't keep them. |
| `time()`, `switches()` | Return the time and the switches so far. Each advance runs both handhelds, so there are usually more switches than in one run. |
| `is_plugged_in()` | Says whether the log so far leaves the cable in. |
| `state(side)` | Returns a handheld's `State`, with a copy of its memory. |
| `pull(pull)` | Adds a pull that starts now or later. |
| `plug_in()` | Ends, now, every pull that starts now or earlier. Later ones stay. |
| `write(side, address, bytes)` | Changes memory, even code, for every instruction that starts from now on. |
| `reset(side)` | Starts that handheld again from address 0, with its memory as it is. It's never refused. |
| `copy link` | Makes a link that shares nothing with this one, so that you can rewind to it later. |

Pulling and plugging in show in the advance that covers their time, and not before. A reset shows in the state at once. That handheld is running, whatever it was doing, with its registers and port as at power-on. Its clock keeps counting, so it starts on its first cycle from now on. The other handheld, the time, the pulls and the switches stay as they were. A reset has no entry in the log, but it breaks a byte that's on its way:
- If the sender is reset, the next advance that covers any time starts with that byte's `cut_off`. A listener that has had any of its pulses is `pulled` at once, and one that has had none goes on listening.
- If the listener is reset, it answers no more pulses, and the sender ends as `unanswered`.

## The cable
Each handheld has one serial port with an 8-bit shift register. To trade a byte, one program gives `listen` and the other gives `send`. The sender's port then pulses eight times, once every `cycles_per_pulse` of its own cycles, which is 512 unless your `Setup` says otherwise. If the other port is listening at the first pulse, each pulse swaps one bit, highest first. Otherwise the sender shifts in ones.

There are no interrupts, so a program either polls its port's status or sleeps on it.

| Status | Meaning |
|-|-|
| 0, done | All eight bits were swapped. Both sides are told so at the same pulse. |
| 1, idle | Nothing has been asked since power-on or `stop`. |
| 2, busy | It's sending or listening. |
| 3, unanswered | It sent eight bits, but the other side wasn't listening for all of them. |
| 4, pulled | The cable came out while the port was busy, or was out when it was told to start. Or, on a link, the sender was reset in the middle of the byte. |

The register can be read at any time, so it may hold half of each byte. Check the status first. A port that's sending ignores commands, and a listener obeys them at once, even in the middle of a byte.

Pulls may be in any order. Those that overlap or touch count as one, and one that lasts no time still breaks a transfer.

The log has every `pulse`, and then each byte's ending, which is `swapped`, `unanswered` or `cut_off`. It also has each time that the cable is `unplugged` or `plugged_in`.

## The instruction set
A handheld has 64 KiB of memory, with its program at address 0 and a stack that grows down from the top. Its registers are the bytes `a`, `b` and `c`, the pointers `x` and `y`, and zero and carry flags. Everything starts at zero, and arithmetic and addresses wrap.

An instruction takes one cycle for each of its bytes, and does its work in the first. Below, `n` is a byte, `addr` is two bytes with the low one first, and `*` marks the instructions that set both flags.

| Opcodes | Instructions | What they do |
|-|-|-|
| 0, 1 | `halt`, `nop` | Stop for good, or do nothing |
| 2, 3, 4 | `set n`, `load addr`, `store addr` | Set `a`, or move it from or to memory |
| 5, 6, 7, 8 | `point addr`, `load_x`, `store_x`, `inc_x` | Set `x`, move `a` from or to where it points, or step it |
| 9, 33 | `swap`, `swap_xy` | Exchange `a` with `b`, or `x` with `y` |
| 10, 11 | `add n`\*, `compare n`\* | Add to `a`, or set the flags as `a - n` would |
| 12 to 16 | `add_b`\*, `sub_b`\*, `and_b`\*, `or_b`\*, `xor_b`\* | Combine `b` into `a`. A borrow sets carry |
| 17, 18 | `shift_left`\*, `shift_right`\* | Shift `a` by one bit, into carry |
| 19, 20 | `count n`, `repeat addr` | Set `c`, or take 1 from it and jump unless that leaves 0 |
| 21 to 24 | `jump`, `jump_zero`, `jump_nonzero`, `jump_carry`, each with `addr` | Jump |
| 25, 26 | `call addr`, `ret` | Call and return |
| 27, 28, 29 | `send`, `listen`, `stop` | Offer `a` to the other side, or clear the port |
| 30, 31 | `status`\*, `wait`\* | Put the status in `a`. `wait` first sleeps until it isn't busy |
| 32 | `receive` | Put the shift register in `a` |

Any other opcode crashes that handheld, and the other carries on. The assembler also takes `label:`, `; comments` and `bytes 1 2 0xff`.

## Limits
| What | Its limit |
|-|-|
| A program | It has at most 65,536 bytes. |
| `hertz` and `cycles_per_pulse` | Their types go from 1 to 2^32 - 1. |
| A run, or a link's total time | Neither clock may count more than 2^62 cycles. A link also stops at 2^60 µs, as a Duration does. |
| A duration or a pull | No time is negative, and a link's new pull can't start in the past. |
| A write | It lies wholly inside memory. |

A call that would go past one of these is refused, and is never cut short. `run` and `Link.new` fail with `ProgramTooLarge` or a `TimingError`. `advance`, `pull` and `write` fail with a `LinkError`, and change nothing.

**The log has no limit, so it can fill your memory.** An hour of unbroken traffic takes about 600 MB at 4 MHz and 512 cycles a pulse, and faster pulses take more in proportion. A link helps only if your advances are short. With `p: send`, `jump p` on both sides, at 4,194,304 Hz and 1 cycle a pulse, 10 s takes 1.5 GB as one advance, and under 15 MB as 600 frames.

**A handheld runs ahead only so far.** It stops at a read of its port that the other could still change, whatever the other's program is. It also stops when it has started 65,536 sends and listens that the other hasn't got to. A `stop`, a command that's ignored and one with the cable out don't count.

**It may use two cores.** `STET_CORES=1` prevents that, and changes neither a result nor the number of switches. Ten minutes of trading at 4 MHz usually take under a second, and bench/README.md has the measurements.

**A program that says `must not panic` or `must terminate` can't be released with this package,** because those lines don't use its proofs. That's also why `stet add` lists 5 loops that may not terminate. Your program can say `must only panic explicitly`, and your own functions can claim `terminates` and `never panics except ["deep recursion"]`.

### Waiting in an idle loop
A loop that retries while the cable is out is *idle* if it comes round to the same registers and memory, whatever it wrote on the way. So is a loop that polls, if it uses its port only for `status`. The turns that it takes to come round are one *round*, such as 256 for a loop that counts its tries in a byte. An idle loop is skipped, however long its round, so waiting a year takes no longer than waiting a minute. That has these limits:
- **A loop is run until it's recognized.** That takes a few rounds, and at most 4,194,304 cycles more if the program was polling or retrying in another loop just before. If a round is itself longer than that, the extra can be three times as long as the other loop ran.
- **Recognizing it takes memory.** There can be up to four copies of each 1 KiB page that the loop changes.
- **Only whole rounds are skipped.** Each advance runs what's left over, which is up to a round, and for a poll up to a few.
- **A link remembers an idle loop until it's disturbed.** It's recognized afresh after a reset of that handheld, a write that changes its memory, or a change in what its port does.
- **Switches aren't skipped.** If both handhelds listen and poll with the cable in, either could send next, so they switch about once a byte's time. An hour of that is 3.7 million switches, and takes 0.1 s.

## What's proved, and what's only tested
It's proved that the emulator can't panic or hang. For transfers, and for matching single cycles, the main steps are proved one at a time, and whole runs are only tested.

### Proved of the calls that you make
- `run`, `assemble` and a link's calls can't panic and always end, whatever they're given and in any order. That doesn't say how long they take, or that the log fits in memory. For loops that it speeds up, the proof rests on checks that are made as it runs, and if one fails, the loop is run the slow way. Those checks don't rule out a wrong answer.
- A run, a new link, an advance, a pull or a write is refused just when it breaks the table of limits. A link that refuses a call stays as it was.
- After a run or an advance, each handheld has halted, has crashed, or has no instruction left that starts before the end. An advance moves the time by exactly its duration.
- Pulling and plugging in change nothing that you can look at before the next advance.
- A write puts just those bytes in that handheld's memory, and changes nothing else in either state.
- A reset changes no byte of either memory. It leaves that handheld running, with its registers and port as at power-on, at its first cycle from then on. The other's state stays as it was, except that a port in the middle of receiving becomes `pulled`. The time, the pulls and the switches don't change.

### Proved one step at a time
The emulator keeps a record of each side's sends and listens, and works out the ports and the log from those. These are proved of the steps that do so, in a run or within an advance:
- A send pairs with at most one listen, and a listen with at most one send. A partner that's on record is found. Dropping old records takes no partner from a send that's left, or from a port that's still listening.
- A sender and its listener are told `done` on the same condition, at the same pulse, and each then has exactly the byte that the other offered.
- If neither port is already sending, a listen that's in time for a send's first pulse completes it. Only another command from the listener prevents that, or the cable being out at some time between either command and the last pulse.
- The cable is out just when your pulls say, however short they are and however they overlap. No pull falls inside a transfer that's done, and the count of pulses before one is exact.
- Reading a register in the middle of a byte gives the bits that have been shifted by that cycle, as in a plain model of two shift registers. If the listener leaves then, the sender isn't told `done`, but how many of the listener's bits it got is only tested.
- As far as the log has been written, it says `swapped` for just the sends that were completed, with both bytes.
- Once a read of the port is taken as certain, no command from the handheld that's behind can change it. One clock's cycles are converted to the other's exactly, even in a tie.
- There's no switch until the handheld that's running has finished or is ahead of the other.
- A link gives each advance the pulls that start before its end, and loses or shortens none that isn't over. Plugging in ends just those that have started.
- From one advance to the next, a port that isn't busy stays as it was. If the cable is in, a busy one keeps its byte and the cycle of its command, and a sender keeps the bits that it has shifted in.

### Only tested
- **Whole runs match single cycles.** They're compared with an independent emulator that alternates single cycles, on generated programs, clocks and pulls. That covers how the steps above are joined, the loops that are skipped or sped up, and using two cores. Other tests check from inside the programs that no mixed byte is ever called `done`.
- **A link matches single cycles,** however you cut its time, pull, write, reset or rewind. So nothing that you do later changes what an advance has told you, and a copy shares nothing with its link.
- **No switch is needless, and the count is right.** The emulator stops just where a slow, plain version does. At each of that one's switches in a short run, a test finds something that the other handheld could have done to change the read.
- **Idle loops are skipped within their limits.** Generated ones are run for a year, and tests bound the cycles that are really run.
- **A link keeps no old entries, transfers or pulls.** The times and the sizes on this page were measured by hand.
- **Everything else is only tested too.** That's what each instruction does, the log's other entries and their order, which reason a refusal gives, and what the assembler writes.

`stet prove --thorough` checks the proofs. `stet test --thorough --scripts` runs the tests, this page's examples, and long comparisons in optimized builds with and without AVX-512. slow/add.sh checks that the proofs also pass in a program that adds the package.
