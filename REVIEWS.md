# Reviews

## 2027-01-07, of 3780e11
No bug found.

### What I tried
I read the engine, the hot loops, the link and the assembler, and ran these in an optimized build:
- 208,000 generated links against single cycles (tests/lockstep.stet), with resets, writes, pulls, plugging in and rewinds between advances. Clocks went from 1 Hz to 2^32 - 1 Hz, equal, one apart and far apart, and pulses from 1 to 2^32 - 1 cycles. All agreed after every advance.
- 40,000 more, whose programs were raw loops of up to 290 instructions, with stray jumps, pointers that collide and code that wraps around memory. About half got as far as running turns side by side. All agreed.
- 200,000 sessions played twice: from power-on, and after a reset within two seconds of a link's last possible time. The logs and states were the same but for that offset.
- From a program that added the package, 225 setups as one run and as frames: programs that spin, sleep, poll or flood the port, a million pulls in reverse order or all tied, 300 hot loops, and an hour of polling. Each agreed both ways, and none took a second.
- A reset of each side before a byte's first pulse, in mid-byte, at its last pulse and just after. No mixed byte was called done.
- Three million advances with resets and pulls, which peak at 1.6 MB as 100,000 do, and eight runs at once through `parallel.map`.
- Odd assembly: CR LF, labels named like instructions, colons in comments, malformed and huge numbers, and programs of 65,536 and 65,537 bytes.

### Known gaps, for the owner to decide
1. **Resetting a sender in mid-byte reaches the other player.** With the ticket's programs, advance 45 µs and reset left. Right's port is `pulled` though the cable is in, so its program can't tell a reset from a pull. The next advance starts with `cut_off`, though the ticket gives a reset no entry. This is NOTES.md's first open question. It looks like the safe choice, since otherwise the next send would finish a mixed byte.
2. **A program that says `must not panic` can't be released with this package,** although its calls are proved not to panic. `stet prove` says NOT READY for one that only makes a run and a link. With `must only panic explicitly` it passes. README.md says so, and says the same of `must terminate`, which I didn't try.
3. **A program's bytes can fill the host's memory through the log.** With `p: send`, `jump p` on both sides, at 4,194,304 Hz and 1 cycle a pulse, a run of 10 s takes 1.5 GB. You settled that a run's log has no limit. One long advance holds its entries in the same way, so a link helps only if its advances are short.

## 2027-01-07, of f8e7590
Two bugs of speed, and no wrong answer.

### Bugs
README.md says that a loop that retries while the cable is out "is skipped if its turns change nothing", and so is one that polls with a single `status`. In both bugs, each turn leaves the registers and memory just as it found them, so the run should take no time to speak of. Left runs the program at 4,194,304 Hz, right is `halt` at 4,190,000 Hz, and a pulse is 512 cycles. The build was optimized.

1. **An idle loop that calls two subroutines isn't skipped.** With `Pull { at: 0s }`, a run of this takes 37 s for an hour, and 4 minutes for six hours:

   ```text
   retry: call offer
          call sleep
          jump_nonzero retry
          halt
   offer: set 5
          send
          ret
   sleep: wait
          ret
   ```

   With `wait` in place of `call sleep`, six hours take under 1 ms. On a link, ten minutes of frames take 5.8 s against 20 ms, so live play still keeps up. Polling has it too, with no pulls: `listen`, `poll: call idle`, `call check`, `compare 2`, `jump_zero poll`, `halt`, `check: status`, `idle: ret` takes 20 s for an hour, and under 1 ms without `call idle`.

2. **Whether a polling loop is skipped depends on what ran before it.** With no pulls, a run of this takes 15 s for 24 hours. With `set 3` in its first line, the same polling loop takes under 1 ms.

   ```text
          set 30
   warm:  call delay
          add 255
          jump_nonzero warm
          listen
   poll:  call delay
          status
          compare 2
          jump_zero poll
          halt
   delay: count 0
   tick:  call idle
          repeat tick
   idle:  ret
   ```

### What else I tried
- Every loop of four or five instructions from a set of 25, with branches, calls and early exits: 10 million loops, each from three starting states. Running turns side by side always agreed with the plain processor.
- 500,000 generated runs that mix polls, retries, calls, inner loops and writes to their own code, with loops made hot early and small limits in the scheduler. About 60% used a hot loop and 40% ran the other handheld early. All agreed with single cycles.
- The ticket's rule that a link that's never reset keeps its answers and switches: 60,000 generated links gave the same entries, registers, ports, cycles and switches after each advance as at f677ef1, before resets.
- 4,000 generated programs, with up to 150 loops each, timed against the plain processor. The worst took 1.5 times as long.
- From a program that added the package: loops with very long chains of formulas, run in 50 tasks, through `cores.map` and in `tasks.isolated`. Limits on CPU time and memory stop a run cleanly. The types print, and writes at the least and greatest Int are refused.
- bench/frames.stet with two cores forced onto one CPU, and eight copies at once on four. Neither stalled. An hour of unbroken traffic peaks at 508 MB, within README.md's figure.
- Assembly with a byte order mark, tabs, no-break spaces, commas, signs and capitals. Each is assembled rightly or refused with its line. A lone CR doesn't end a line, so a comment runs on past one.

The last review's three gaps stand. For its second, a program that says `must terminate` is NOT READY too, as README.md says. I didn't try a JavaScript or Wasm build.
