# cablelink
Emulates two invented handhelds joined by a bit-serial cable. Give it two byte programs, two clock rates and a schedule of cable pulls, and it returns both machines' states and a log of the wire. Each machine runs alone for as long as the other can't affect it, and the result is that of alternating them one cycle at a time. A live link does the same a frame at a time, so that it can be played.

Add it with `stet add PATH/TO/THIS/FOLDER local/cablelink`, and then:

```stet
import local/cablelink { Handheld, Pull, Setup }
import local/cablelink/assembler { assemble }

// Offers a byte until it gets through, and then stores the answer at 0x100.
fn offer(command: Str, byte: u8) -> List<u8> {
  assemble("""
    again: set {byte}
           {command}
           wait
           jump_nonzero again
           receive
           store 0x100
    """)
}

fn main() {
  setup = Setup {
    left: Handheld { program: offer("send", 25), hertz: 4_194_304 },
    right: Handheld { program: offer("listen", 133), hertz: 4_190_000 },
    pulls: [Pull { at: 500us, lasting: 2ms }],
  }

  outcome = cablelink.run(setup, 1s)
  Console.print("{outcome.left.memory[0x100]} {outcome.right.memory[0x100]}")  // 133 25
}
```

demo/main.stet trades two creatures over a loose cable, and prints the wire. Build it with `stet build demo/main.stet -o tmp/demo`.

## A live link
A `Link` starts at time zero from the same `Setup`, and you advance it by any duration, as often as you like. However you cut the time, you get the machines and the log of one run with the same pulls.

```stet
import local/cablelink { Handheld, Link, Pull, Setup }
import local/cablelink/assembler { assemble }

// Once 0x200 isn't 0, offers it until it gets through, and then stores the answer at 0x100.
fn offer_button(command: Str) -> List<u8> {
  assemble("""
    again: load 0x200
           compare 0
           jump_zero again
           {command}
           wait
           jump_nonzero again
           receive
           store 0x100
    """)
}

fn main() {
  var link = Link.new(Setup {
    left: Handheld { program: offer_button("send"), hertz: 4_194_304 },
    right: Handheld { program: offer_button("listen"), hertz: 4_190_000 },
  })

  for frame in 0..60 {
    // This is where a game would read its players' input.
    if frame == 0 { link.write(:right, 0x200, [133]) }
    if frame == 10 { link.pull(Pull { at: link.time() }) }
    if frame == 20 { link.write(:left, 0x200, [25]) }
    if frame == 30 { link.plug_in() }

    for entry in link.advance(16_667us) {
      match entry {
        :unplugged(_) => Console.print("frame {frame}: the cable is out")
        :plugged_in(_) => Console.print("frame {frame}: the cable is in")
        :swapped(swap) => Console.print("frame {frame}: {swap.sent} for {swap.answer}")
        else => {}
      }
    }
  }

  Console.print("left has {link.state(:left).memory[0x100]}")
}
```

It prints:

```text
frame 10: the cable is out
frame 30: the cable is in
frame 30: 25 for 133
left has 133
```

| Call | What it does |
|-|-|
| `advance(duration)` | Runs what starts from now up to, but not at, the new time. It returns that stretch's entries, and doesn't keep them |
| `time()`, `switches()` | The time and the switches so far. Each advance runs both handhelds, so there are usually more switches than in one run |
| `is_plugged_in()` | Whether the log so far leaves the cable in |
| `state(side)` | A handheld's `State`, with a copy of its memory |
| `pull(pull)` | Adds a pull that starts now or later. It joins any that it overlaps or touches |
| `plug_in()` | Ends, now, every pull that starts now or earlier. Later ones stay |
| `write(side, address, bytes)` | Changes memory, even code, for every instruction that starts from now on |
| `reset(side)` | Starts that handheld again from address 0, with its memory as it is. It's never refused |
| `copy link` | Makes a link that shares nothing with this one, to rewind to later |

A pull or plugging in shows in the advance that covers its time, and not before. `advance`, `pull` and `write` fail with a `LinkError`, and change nothing, for a negative advance, a total that's longer than a run can be, a pull that starts in the past or lasts a negative time, or a write that isn't wholly inside memory.

A reset shows in the state at once. The handheld is running, whatever it was doing, and its registers, flags and port are as at power-on. Its clock keeps counting, so its next instruction starts on its first cycle from now on. The other handheld carries on, and the time, the pulls and the switches stay as they were. A reset has no entry in the log, but it breaks a byte that's on its way:
- If the sender is reset, the next advance that covers any time starts with that byte's `cut_off`. A listener that has had any of its pulses is `pulled` at once. One that has had none goes on listening.
- If the listener is reset, it answers no more pulses, and the sender ends as `unanswered`.

bench/frames.stet plays ten minutes, as 36,000 advances of 16,667 µs. These are the medians of five tries on a noisy machine:

| Session | One run | Frames | Frames, reading both states after each |
|-|-:|-:|-:|
| Unbroken traffic, with 5,520,276 entries | 117 ms | 154 ms | 319 ms |
| The same with 100,000 pulls | 231 ms | 234 ms | 352 ms |
| The same with the cable out | under 1 ms | 53 ms | 188 ms |
| Trading with `usual` work (see Speed) | 123 ms | 148 ms | 325 ms |
| Trading with `irregular` work | 563 ms | 678 ms | 938 ms |

So an advance adds up to about 3 µs, and reading a state about 2 µs. The first session peaks at 1.4 MB if it drops its entries, and so does one that's ten times as long, which takes ten times the time.

## The cable
Each port has an 8-bit shift register. One side gives `send`, and its port then pulses eight times, once every `cycles_per_pulse` of its own cycles (512 by default). If the other port is listening at the first pulse, each pulse swaps one bit, highest first. Otherwise the sender shifts in ones.

| Status | Meaning |
|-|-|
| 0, done | All eight bits were swapped. Both sides are told so at the same pulse. |
| 1, idle | Nothing has been asked since power-on or `stop`. |
| 2, busy | It's sending or listening. |
| 3, unanswered | It sent eight bits, but the other side wasn't listening for all of them. |
| 4, pulled | The cable came out while the port was busy, or was out when it was told to start. Or, on a link, the sender was reset in the middle of the byte. |

The register can be read at any time, so it may hold half of each byte: check the status first. A port that's sending ignores commands. A listener obeys them at once, even in mid-byte.

The log has every `pulse`, then each byte's ending (`swapped`, `unanswered` or `cut_off`), and each time that the cable is `unplugged` or `plugged_in`. It has no limit, in a run or in one advance. An hour of unbroken traffic takes about 600 MB at 4 MHz and 512 cycles a pulse, and faster pulses take more in proportion. If it won't fit in memory, a link helps only if your advances are short. With `p: send`, `jump p` on both sides, at 4,194,304 Hz and 1 cycle a pulse, 10 s takes 1.5 GB as one advance, and under 15 MB as 600 frames.

## The handheld
It has 64 KiB of memory with the program at 0, the bytes `a`, `b` and `c`, the pointers `x` and `y`, a stack that grows down from the top, and zero and carry flags. Everything starts at zero, and arithmetic and addresses wrap. An instruction takes one cycle for each of its bytes, and does its work in the first. Below, `n` is a byte, `addr` is two with the low one first, and `*` marks those that set both flags.

| Opcodes | Instructions | What they do |
|-|-|-|
| 0, 1 | `halt`, `nop` | Stop for good, or do nothing |
| 2, 3, 4 | `set n`, `load addr`, `store addr` | Set `a`, or move it from or to memory |
| 5, 6, 7, 8 | `point addr`, `load_x`, `store_x`, `inc_x` | Set `x`, move `a` from or to where it points, or step it |
| 9, 33 | `swap`, `swap_xy` | Exchange `a` with `b`, or `x` with `y` |
| 10, 11 | `add n`\*, `compare n`\* | Add to `a`, or set the flags as `a - n` would |
| 12 to 16 | `add_b`\*, `sub_b`\*, `and_b`\*, `or_b`\*, `xor_b`\* | Combine `b` into `a`. A borrow sets carry |
| 17, 18 | `shift_left`\*, `shift_right`\* | Shift `a` by one bit, into carry |
| 19, 20 | `count n`, `repeat addr` | Set `c`, or take 1 from it and jump unless that leaves 0 |
| 21 to 24 | `jump`, `jump_zero`, `jump_nonzero`, `jump_carry`, each with `addr` | Jump |
| 25, 26 | `call addr`, `ret` | Call and return |
| 27, 28, 29 | `send`, `listen`, `stop` | Offer `a` to the other side, or clear the port |
| 30, 31 | `status`\*, `wait`\* | Put the status in `a`. `wait` first sleeps until it isn't busy |
| 32 | `receive` | Put the shift register in `a` |

Any other opcode crashes that handheld, and the other carries on. The assembler also takes `label:`, `; comments` and `bytes 1 2 0xff`.

## How far a handheld runs
The one that's ahead leaves its commands for the other, and reads its port as if the other gave no more. It stops only at a read that the other could still change, whatever the other's program is, or when it has started 65,536 sends and listens that the other hasn't got to. A command that's ignored, a `stop` and one with the cable out start nothing. So a listener can poll for a whole byte's time past the other side, and no new doubt arises while the cable is out or the other side is asleep on its port.

## Speed
None of these changes a result or the number of switches:
- A transfer is worked out whole, and not a pulse at a time (engine/).
- An idle loop is skipped (see below).
- A hot loop that doesn't use the port runs up to 256 turns side by side, with its branches and calls (loops/). Its pointers have to move alike in every turn, and it mustn't write to its own code. Anything else is interpreted.
- When both handhelds have a lot to compute, they do it at once on two cores. `STET_CORES=1` prevents that.

bench/sessions.stet trades blocks of 200 bytes at about 4.19 MHz, with 170,000 cycles of work between blocks and a pull each second. It runs ten minutes asleep, ten polling, and two polling at 16 cycles a pulse. The peak is 85 MB, nearly all of it the log, at 16 bytes an event. These times are from a noisy machine:

| Work between blocks | Time | Plain scheduler |
|-|-:|-:|
| `usual`: copies, sums, and a branch and a call for each byte | 0.5 to 0.9 s | 16 s |
| `bitwise`: a CRC | 0.6 to 1 s | 18 s |
| `chained`: each byte depends on the last | 0.7 to 1.2 s | 17 s |
| `tangled`: two running values feed each other | 1.3 to 2.3 s | 17 s |
| `irregular`: a loop that has to be interpreted | 1.4 to 2.3 s | 17 s |

bench/main.stet runs 10 emulated seconds. Alternating single cycles takes 83.8 million switches and about a second.

| Programs | Switches | Time |
|-|-:|-:|
| Computing, with no traffic | 1 | 5 ms |
| Trading 10,000 bytes with `wait` | 10,223 | 2 ms |
| The same, by polling | 20,404 | 2 ms |
| Polling, with a pulse every 8 cycles | 1,047,502 | 110 ms |

### Idle loops
A loop that retries while the cable is out is idle if it comes round to the same registers and memory, whatever it wrote on the way. So is one that polls, if it uses its port only for `status`. An idle loop is skipped, whatever the program did before it, so waiting a year takes no longer than waiting a minute.

There's no limit on how much a turn may write, or on how many turns it takes to come round. A loop that counts its tries in a byte comes round after 256, and those make one *round*. These are the limits:
- **A loop is run until it's recognized.** That takes a few rounds, and at most 4,194,304 cycles more if the program was polling or retrying in another loop just before. If a round is itself longer than that, the extra can be three times as long as the other loop ran.
- **Only whole rounds are skipped.** Each advance runs what's left over, which is up to a round, and for a poll up to a few. With the cable out, the first session above has a round of 2,048 cycles, so a frame takes from 1 to 10 µs, by how its length divides.
- **A link remembers an idle loop until it's disturbed.** It's recognized afresh after a reset of that handheld, a write that changes its memory, or a change in what its port does.
- **Switches aren't skipped.** If both handhelds listen and poll with the cable in, either could send next, so they switch about once a byte's time. An hour of that is 3.7 million switches, and takes 0.1 s.

To recognize a loop, it keeps up to four copies of each 1 KiB page that the loop changes.

## What's proved, and what's tested
In short, it's proved that the emulator can't panic or hang. For transfers, and for matching single cycles, the main steps are proved one at a time, and whole runs are only tested.

### No crash or hang
It's proved that `run`, `assemble` and a link's calls can't panic and always end, whatever they're given and in any order. That covers the interpreter, loops/ and engine/. It doesn't say how long a run takes, or that its log fits in memory.

For hot loops, that rests on checks at run time. A loop's plan is checked when it's made, and the cycles that it counts are checked on every call. If a check fails, or planning would recurse more than 600 deep, the loop is interpreted. Those checks rule out a panic or a hang, but not a wrong answer.

Your own function that calls them can claim `terminates` and `never panics except ["deep recursion"]`. Your program can say `must only panic explicitly`. But one that says `must not panic` or `must terminate` can't be released with this package, because there those lines don't use its claims. That's also why `stet add` lists 5 loops that may not terminate.

### A run goes to its end
It's proved that `run` fails only if a program is larger than memory, a time is negative, or a clock would count more than 2^62 cycles. Otherwise each handheld comes back halted, crashed, or with no instruction left that starts before the duration has passed.

### Transfers
A run keeps a record of each side's sends and listens, and works out the ports and the log from those. These are proved of the code that does so (engine/ and proved.stet):
- A send pairs with at most one listen, and a listen with at most one send. If its partner is on record, it's found.
- A sender and its listener are told `done` on the same condition, at the same pulse, and each then has exactly the byte that the other offered.
- Reading the register in mid-byte gives the bits that have been shifted by that cycle. If the listener leaves in mid-byte, the sender isn't told `done`, but how many of the listener's bits it got is only tested.
- The cable is out just when your pulls say, however short they are and however they overlap, and from the right cycle of each clock.
- No pull falls inside a transfer that's done, and the count of pulses before one is exact.
- If neither port is already sending, a listen that's in time for a send's first pulse completes it. Only two things prevent that: another command from the listener, or the cable being out at some time between either command and the last pulse.
- As far as the log has been written, it says `swapped` for just the sends that were completed, with both bytes.
- Dropping old records takes no partner from a send that's left, or from a port that's still listening.

The rules of a transfer are also proved of a plain pair of shift registers (model/serial.stet). A run uses a formula in their place. Given how many pulses the listener answered, that formula is proved to give what they would hold at each pulse, and after a pull.

Each of those proofs is about one step. What joins the steps into a run is only tested: that your settings and each command reach the records, that an instruction reads what was worked out for it, and that the log gets through every send. tests/port_rules.tests checks those rules from inside the programs of whole runs.

### The same result as single cycles
Two parts are proved:
- It's safe to run ahead. Once a read of the port is taken as certain, no command from the handheld that's behind can change it, or make it uncertain again.
- One clock's cycles are converted to the other's exactly, even in a tie.

The rule as a whole is only tested, against an independent plain version (tests/lockstep.stet), on generated programs, clocks and pulls. That includes skipping idle loops, running turns side by side and using two cores.
- test/soak.sh compares 600 generated runs of up to 250 ms, and up to 5,000 cycles a pulse, in an optimized build with vectors and two cores. It fails if too few of them reach a hot loop, a second core, a full backlog or a swap. It also generates 18,000 loops, and holds those that can run side by side to the plain processor.
- Generated loops that are idle, or only nearly, are played against single cycles with writes, resets, pulls and rewinds, and against the plain scheduler for their switches. test/soak.sh plays 6,000 of them.
- test/sessions.sh holds the benchmark's long sessions to the plain scheduler's answers.

Those use only vector instructions that the machine has, and test/soak_without_avx512.sh does the soak again without AVX-512.

### Idle loops
That skipping a loop changes no answer, and that it saves the time, are only tested. tests/idle_loops.tests runs generated idle loops for a year, and holds them to where single cycles would be. cablelink.tests bounds the cycles that are run before one is recognized, and in each advance after that. The real times were measured by hand.

### No needless switch
It's proved that a batch doesn't end until its handheld has finished or is ahead of the other. That it goes as far as it can is only tested. In generated runs, the engine stops at the same cycle as the plain scheduler in tests/plain, at every switch. At each of that one's switches in a short run, a test finds something that the other handheld could have done to change the read. Another checks that a backlog never overflows, and stops a handheld only when it's full.

### A link
These are proved:
- A link is refused at the start for just the reasons that a run is. An advance, a pull or a write is refused for just the reasons above, and then changes nothing.
- An advance moves the time by exactly its duration. Each handheld is then halted, crashed, or has no instruction left that starts before that time.
- Pulling and plugging in change nothing that you can look at before the next advance.
- A write puts just those bytes in that handheld's memory, and changes nothing else in either state.
- A reset changes no byte of either memory. It leaves that handheld running, with its registers and port as at power-on, at its first cycle from then on. The other's state stays as it was, except that a port in the middle of receiving becomes `pulled`. The time, the pulls and the switches don't change.

These are proved of single steps:
- The list of pulls (hardware/cable.stet) gives an advance just those that start before its end, and doesn't lose or shorten one that isn't over. Plugging in ends those that have started, keeps the earliest start, and leaves later ones alone.
- When a port is carried into the next advance (`Line.carried_over`), one that isn't busy stays as it was. If the cable is in, a busy one keeps its byte and the cycle of its command, and a sender keeps the bits that it has shifted in, even if its listener has left.

A link uses the same engine as a run, so what's proved of a transfer's steps holds within each advance. These are only tested:
- However you cut the time, you get the same machines and log, even for a byte that spans several advances.
- Later advances act on your pulls, writes and resets, even a write over a loop that's running.
- Nothing that you do later changes what an advance has told you.
- A copy shares nothing with its link, and the count of switches is right.

These are the tests:
- tests/play.stet makes generated advances, pulls, writes, resets and rewinds on a link and on single cycles, and compares them after each advance. If it made no writes or resets, it also compares the whole with one run. test/soak.sh does that with its long runs too.
- A resumed engine switches as often as the plain scheduler does, after each advance, with or without resets.
- tests/port_rules.tests resets both sides at random. It checks that no program is told `done` with a wrong byte, that the log ends every byte, and that later bytes get through.
- test/frames.sh holds the five sessions above to one run, and test/readme.sh runs this page's examples.

A test checks that old entries, transfers and pulls don't pile up in a link. Its time and its peak memory were measured by hand.

### Also only tested
What each instruction does, the log's other entries and their order, which reason a refusal gives, and what the assembler writes.

slow/add.sh checks that the proofs also pass in a user's `stet add`, and that a user's claims can rest on them. The gate doesn't run it, so run it after changing a proof.
