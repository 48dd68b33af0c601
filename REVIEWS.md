# Reviews

## 2027-01-07, of 3780e11
No bug found.

### What I tried
I read the engine, the hot loops, the link and the assembler, and ran these in an optimized build:
- 208,000 generated links against single cycles (tests/lockstep.stet), with resets, writes, pulls, plugging in and rewinds between advances. Clocks went from 1 Hz to 2^32 - 1 Hz, equal, one apart and far apart, and pulses from 1 to 2^32 - 1 cycles. All agreed after every advance.
- 40,000 more, whose programs were raw loops of up to 290 instructions, with stray jumps, pointers that collide and code that wraps around memory. About half got as far as running turns side by side. All agreed.
- 200,000 sessions played twice: from power-on, and after a reset within two seconds of a link's last possible time. The logs and states were the same but for that offset.
- From a program that added the package, 225 setups as one run and as frames: programs that spin, sleep, poll or flood the port, a million pulls in reverse order or all tied, 300 hot loops, and an hour of polling. Each agreed both ways, and none took a second.
- A reset of each side before a byte's first pulse, in mid-byte, at its last pulse and just after. No mixed byte was called done.
- Three million advances with resets and pulls, which peak at 1.6 MB as 100,000 do, and eight runs at once through `parallel.map`.
- Odd assembly: CR LF, labels named like instructions, colons in comments, malformed and huge numbers, and programs of 65,536 and 65,537 bytes.

### Known gaps, for the owner to decide
1. **Resetting a sender in mid-byte reaches the other player.** With the ticket's programs, advance 45 µs and reset left. Right's port is `pulled` though the cable is in, so its program can't tell a reset from a pull. The next advance starts with `cut_off`, though the ticket gives a reset no entry. This is NOTES.md's first open question. It looks like the safe choice, since otherwise the next send would finish a mixed byte.
2. **A program that says `must not panic` can't be released with this package,** although its calls are proved not to panic. `stet prove` says NOT READY for one that only makes a run and a link. With `must only panic explicitly` it passes. README.md says so, and says the same of `must terminate`, which I didn't try.
3. **A program's bytes can fill the host's memory through the log.** With `p: send`, `jump p` on both sides, at 4,194,304 Hz and 1 cycle a pulse, a run of 10 s takes 1.5 GB. You settled that a run's log has no limit. One long advance holds its entries in the same way, so a link helps only if its advances are short.
