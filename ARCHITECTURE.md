# How the code fits together
This page is for whoever changes the package. README.md says what it does, and NOTES.md has the rules to keep.

| Where | What's there |
|-|-|
| cablelink.stet, link.stet, assembler.stet | All that a user can import |
| hardware/ | The processor and its idle loops, the ports, the clocks and the pulls |
| engine/ | Decides which handheld runs, works out what each reads from its port, and writes the log |
| loops/ | Runs many turns of a hot loop side by side |
| model/, proved.stet | A plain pair of shift registers, and the claims that span several calls. No run uses them |
| tests/ | Tests that span modules, with their generators and the plain versions. A module's own tests are beside it |
| test/, slow/ | Scripts. The gate runs those in test/. Run slow/add.sh yourself after changing a proof |
| bench/, demo/ | Programs that use the package |

## From a pull to the log
The engine runs time a *stretch* at a time. A run is one stretch, and a link has one for each advance. Five things in the code have to do with the cable, and each is made from the one before:

1. A **`Cable`** (hardware/cable.stet) is a link's list of the pulls that aren't over, in microseconds. It hands each stretch the ones that bear on it. A run needs no `Cable`, since it takes all of its pulls at once.
2. A **`Timeline`** (hardware/timeline.stet) merges a stretch's pulls into the times when the cable goes out and in. It puts those and both clocks' cycles in one exact order.
3. A **`Timing`** (engine/timing.stet) is that timeline as one handheld sees it, in its own cycles: when the stretch ends, when the cable is out, and which of the other's cycles comes after each of its own. There's one for each side.
4. A **`Line`** (engine/line.stet) is one handheld's `Timing`, with the sends and listens that it has started. No port is ever stepped. engine/lookahead.stet works out from the two lines what a port holds, and until when that's certain. No new doubt arises while the cable is out or the other side is asleep on its port, and a listener can poll for a whole byte's time past the other side.
5. **The wire** is what a user sees of all this: the `Event`s in hardware/wire.stet. A `WireLog` (engine/log.stet) writes them from the two lines, once both handhelds have got past them.

The `Scheduler` (engine/scheduler.stet) has the log, and a `Machine` for each side, which is a processor and its line. It runs one of them until it reads something that isn't certain, and then switches. That much running is a *batch*. At the end of a stretch, each machine keeps its port, and a transfer that's still going is carried over to the next stretch's line.

## Why it's fast
None of these may change an answer or the count of switches. bench/README.md has the times.
- **A transfer is worked out whole,** and not a pulse at a time (hardware/transfer.stet).
- **An idle loop is skipped** (hardware/idle.stet). Its table of disturbances lists all that makes it forget a loop, and all of its tests are in tests/idle_loops.tests.
- **A hot loop that doesn't use the port runs up to 256 turns side by side,** with its branches and calls. Its pointers have to move alike in every turn, and it mustn't write to its own code. In loops/, trace.stet turns it into formulas, plan.stet turns those into steps, and kernel.stet runs them. Anything else is interpreted (hardware/cpu.stet), and so is a loop whose plan fails its checks or would recurse more than 600 deep.
- **Both handhelds compute at once on two cores,** when both have a lot to do (`Machine.run_beside`).

## Copies that must stay separate
These look like the code that they check. If one shared that code, a slip would be in both, and nothing would notice.
- model/serial.stet shifts one bit at a time. proved.stet shows that hardware/transfer.stet agrees with it.
- tests/lockstep.stet alternates single cycles, and so says what every answer should be.
- tests/plain/ is a slow scheduler with its own processor, which says where the switches should be.
- Each `spec fn` says what the code beside it should come to.

Other helpers are written once. In tests/, setups.stet has the pairs of handhelds, schedulers.stet builds either scheduler, and comparisons.stet holds the package to the plain versions.
