# Benchmarks
Build one with `stet build bench/frames.stet -o tmp/frames`, and run that. These times are from a noisy machine.

## Batches against single cycles
bench/main.stet runs 10 emulated seconds. Alternating single cycles takes 83.8 million switches and about a second.

| Programs | Switches | Time |
|-|-:|-:|
| Computing, with no traffic | 1 | 5 ms |
| Trading 10,000 bytes with `wait` | 10,223 | 2 ms |
| The same, by polling | 20,404 | 2 ms |
| Polling, with a pulse every 8 cycles | 1,047,502 | 110 ms |

## Long trading sessions
bench/sessions.stet trades blocks of 200 bytes at about 4.19 MHz, with 170,000 cycles of work between blocks and a pull each second. It runs ten minutes asleep, ten polling, and two polling at 16 cycles a pulse. The peak is 85 MB, nearly all of it the log, at 16 bytes an event.

| Work between blocks | Time | Plain scheduler |
|-|-:|-:|
| `usual`: copies, sums, and a branch and a call for each byte | 0.5 to 0.9 s | 16 s |
| `bitwise`: a CRC | 0.6 to 1 s | 18 s |
| `chained`: each byte depends on the last | 0.7 to 1.2 s | 17 s |
| `tangled`: two running values feed each other | 1.3 to 2.3 s | 17 s |
| `irregular`: a loop that has to be interpreted | 1.4 to 2.3 s | 17 s |

## Frames against one run
bench/frames.stet plays ten minutes, as 36,000 advances of 16,667 µs. These are the medians of five tries:

| Session | One run | Frames | Frames, reading both states after each |
|-|-:|-:|-:|
| Unbroken traffic, with 5,520,276 entries | 117 ms | 154 ms | 319 ms |
| The same with 100,000 pulls | 231 ms | 234 ms | 352 ms |
| The same with the cable out | under 1 ms | 53 ms | 188 ms |
| Trading with `usual` work | 123 ms | 148 ms | 325 ms |
| Trading with `irregular` work | 563 ms | 678 ms | 938 ms |

So an advance adds up to about 3 µs, and reading a state about 2 µs. The first session peaks at 1.4 MB if it drops its entries, and so does one that's ten times as long, which takes ten times the time.

With the cable out, that session is an idle loop with a round of 2,048 cycles. A frame then takes from 1 to 10 µs, by how its length divides.
