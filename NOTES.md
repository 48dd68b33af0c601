# Notes

## Open questions
SPEC.md is a short brief, so these were decided here. README.md describes the result.
- **Should a wait be free if it switches?** Two listeners that both poll with the cable in switch about once a byte's time. The count of switches has to stay as it is, so each one is still made, and README.md gives that as a limit of rule 12.
- **What are the handhelds?** An invented 8-bit processor with 64 KiB of memory and one serial port. It has no interrupts, so a program polls its port or sleeps on it.
- **Is a transfer complete if nobody was listening?** No. Real handhelds report one as complete and read 0xff, but that would break "swaps both bytes exactly", so here it ends as unanswered.
- **How seldom is "as seldom as it can"?** The scheduler never undoes work and never reads a program to find out what it will do to its port. Within that, it switches only where rule 5 says.

## Rules that must always hold
1. Running in batches gives me the same machines and the same wire log as alternating one cycle at a time.
2. When either handheld is told that a transfer is done, so is the other, and each has exactly the byte that the other offered.
3. If the cable comes out before the eighth pulse, nobody is told that the byte arrived, even if it goes straight back in.
4. If one handheld sends while the other listens, and nothing interrupts them, the transfer completes.
5. A handheld runs on until it reads something that the other could still change, or has started a large backlog of transfers.
6. No bytes that I load as a program can crash or hang the emulator.
7. However I cut a link's time into advances, I get the machines and, joined end to end, the log of one run with the same pulls. With writes or resets, I get what single cycles would give with those calls at those times.
8. Nothing I do later changes what an advance has told me.
9. Rules 2 to 4 and 6 hold for a link too, whatever I do between advances, and rule 5 holds within each advance.
10. A reset never changes a byte of either memory.
11. Skipping a loop never changes an answer: I get what single cycles would give, even if time stops in the middle of a turn, or I write, reset, pull, plug in or rewind between advances.
12. Within README.md's limits, a long wait in an idle loop takes no more real time than a short one.

## Other rules
- A run covers what starts before its duration has passed. A pull at that very time isn't in it.
- When things happen at the same time, the cable goes first, then left, then right. In one handheld's cycle, its pulse comes before its instruction.
- A sender's first pulse comes `cycles_per_pulse` cycles after its `send`.
- Pulls may be in any order. Those that overlap or touch count as one, and one that lasts no time still breaks a transfer.
- A `send` with the cable out puts nothing in the log.
- A port carries on after its handheld has halted or crashed.
- Left runs the first batch, and starting it isn't counted as a switch. Nor is computing ahead on a second core, so the count is the same on any machine.
- A run is refused if a program is larger than memory, a time is negative, or a clock would count more than 2^62 cycles.
- A link's time stops at 2^60 µs, as a Duration does. An advance that would take the total past that is refused, and never cut short.
- A reset comes before all else that happens at its time, even a pull. If both are reset while sending, left's `cut_off` comes first, whichever was reset first.
- A listener that's reset leaves at that very time, and not at its next cycle.
- A write of no bytes is allowed at any address from 0 to 65,536.
- An advance starts with the handheld that ran last, and going on with it isn't a switch. So a link's first advance counts what a run would, and an advance of no time counts nothing.
- Neither an advance's time nor a link's memory grows with how long it has run, or with pulls that are over.
