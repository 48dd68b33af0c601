# Notes

## Rules that must always hold
Each holds for a run, and for a link whatever I do between advances.

1. I get the machines and the wire log that alternating one cycle at a time would give, with my pulls, writes and resets at the same times. That's so however I cut a link's time or rewind it, and whatever loops are skipped.
2. When either handheld is told that a transfer is done, so is the other, and each has exactly the byte that the other offered.
3. If the cable comes out before the eighth pulse, nobody is told that the byte arrived, even if it goes straight back in.
4. If one handheld sends while the other listens, and nothing interrupts them, the transfer completes.
5. Within a run or an advance, a handheld runs on until it reads something that the other could still change, or has started a large backlog of transfers. No work is undone to save a switch, and no program is read to find out what it will do to its port.
6. No bytes that I load as a program can crash or hang the emulator.
7. Nothing I do later changes what an advance has told me.
8. A reset never changes a byte of either memory.
9. Within README.md's limits, a long wait in an idle loop takes no more real time than a short one.

## Other rules
- A run covers what starts before its duration has passed. A pull at that very time isn't in it.
- When things happen at the same time, resets go first, then the cable, then left, then right. In one handheld's cycle, its pulse comes before its instruction.
- If both are reset while sending, left's `cut_off` comes first, whichever was reset first.
- A listener that's reset leaves at that very time, and not at its next cycle.
- A sender's first pulse comes `cycles_per_pulse` cycles after its `send`.
- A `send` with the cable out puts nothing in the log.
- A port carries on after its handheld has halted or crashed.
- Left runs the first batch, and an advance goes on with the handheld that ran last. Neither is a switch, and an advance of no time counts none.
- A write of no bytes is allowed at any address from 0 to 65,536.
- Neither an advance's time nor a link's memory grows with how long it has run, or with pulls that are over.
