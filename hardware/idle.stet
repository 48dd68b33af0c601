// Recognizes an idle loop: one that comes round to the same registers and memory while its port has
// nothing new to say. The cycles that this takes are its round, which may be many turns.
//
// Each time that a loop has used its port, it's compared with a snapshot from an earlier such time.
// Only the pages of memory that it changes are copied or compared. Once its round is known, whole
// rounds can be skipped from any point of it, in any later batch, until something disturbs it.

must not panic

import masks
import ./cpu { Memory, Opcode, Registers, address_at, max_cycles, memory_size }
import ./ports { busy_code }

type Cycles = Int where 0 <= it <= max_cycles
type Round = Int where 0 < it <= max_cycles

const page_count = 64
pub const page_size = memory_size / page_count

// A set of pages, with a bit for each.
type Pages = u64

// A polling loop is watched at each `status`, for as long as they all read the same and nothing
// else uses the port. A retrying loop is watched at each command, for as long as the cable is out
// for them all. A command then replaces all of the port's state, and reaches nobody.
type Kind = polling | retrying

// Everything that ends a watch, because the handheld may no longer do what it has been seen to. A
// skip is only right if each of these has been reported to `disturb`.
//
// `outside_change` is a reset, or a write from outside that changes a byte. `new_status` is a
// `status` that reads differently from the last, and `other_read` is a `wait` or a `receive`.
pub table Disturbance    | ends_polling: Bool | ends_retrying: Bool {
  outside_change         | true               | true
  command_with_cable_in  | true               | true
  command_with_cable_out | true               | false
  new_status             | true               | false
  other_read             | true               | false
}

// There's a watch for each Kind. `flipped` isn't 0 for a page that has changed since they were last
// told. It costs a write less than a set of pages would. `skipped` lets a test see how many cycles
// weren't run.
pub type IdleLoops {
  watches: [Watch; 2],
  flipped: [u8; page_count] = [0; page_count],
  last_status: u8 = 0,
  pub readonly skipped: Int = 0,
}

pub fn IdleLoops.new() -> IdleLoops { IdleLoops { watches: [Watch {}, Watch {}] } }

// `flipped` has the bits that may have changed at that address.
pub inline fn IdleLoops.note_write(edit self, at: u16, flipped: u8) {
  @flipped[at / page_size] |= flipped
}

pub inline fn IdleLoops.disturb(edit self, cause: Disturbance) {
  if cause.ends_polling { @watches[Int(Kind.polling)].forget() }
  if cause.ends_retrying { @watches[Int(Kind.retrying)].forget() }
}

// Returns the cycles to skip after a `status`, which is in `registers.a` and holds until `until`.
pub inline fn IdleLoops.after_status(
  edit self,
  registers: Registers,
  memory: Memory,
  cycle: Int,
  until: Int,
) -> Int {
  proved require 0 <= cycle <= until <= max_cycles

  claim 0 <= result <= until - cycle

  if registers.a != @last_status {
    @last_status = registers.a
    @disturb(:new_status)
  }

  @cycles_to_skip(:polling, registers, memory, cycle, until)
}

// Returns the cycles to skip after a command that found the cable out, as it is until `until`.
pub inline fn IdleLoops.after_retry(
  edit self,
  registers: Registers,
  memory: Memory,
  cycle: Int,
  until: Int,
) -> Int {
  proved require 0 <= cycle <= until <= max_cycles

  claim 0 <= result <= until - cycle

  @disturb(:command_with_cable_out)
  @cycles_to_skip(:retrying, registers, memory, cycle, until)
}

const plain_poll_size = 6

// The shortest poll is `status`, `compare 2` and a `jump_zero` back. It's so common that it's known
// by its code, which is quicker than watching it.
//
// Given a `status` at `pc` that's about to read a busy port, this returns the cycles in the whole
// turns that take it to a change in `to_change` cycles, but not past the end. It's 0 for other
// code.
pub inline fn plain_poll_cycles(memory: Memory, pc: u16, to_change: Int, to_end: Int) -> Int {
  proved require to_change > 0, to_end > 0

  is_plain_poll = memory[pc +% 1] == Int(Opcode.compare)
    and memory[pc +% 2] == busy_code
    and memory[pc +% 3] == Int(Opcode.jump_zero)
    and address_at(memory, pc +% 4) == pc
  if not is_plain_poll { return 0 }

  if to_change <= to_end - plain_poll_size {
    to_change.ceil_div(plain_poll_size) * plain_poll_size
  } else {
    min(to_change, to_end) / plain_poll_size * plain_poll_size
  }
}

// Looks at a handheld that has just used its port, and is now in `cycle`. If it's in an idle loop,
// this returns the cycles in as many whole rounds as end by the cycle `until`.
inline fn IdleLoops.cycles_to_skip(
  edit self,
  kind: Kind,
  registers: Registers,
  memory: Memory,
  cycle: Int,
  until: Int,
) -> Int {
  proved require 0 <= cycle <= until <= max_cycles

  claim 0 <= result <= until - cycle

  // A loop that isn't idle seldom gets past this.
  edit watch = @watches[Int(kind)]
  if cycle < watch.due
      and not watch.recent.resembles(registers, memory)
      and not watch.distant.resembles(registers, memory) {
    return 0
  }

  match watch.progress {
    :unstarted => watch.progress = :started
    :started | :searching(_) => @search(kind, registers, memory, cycle)
    :idle(_) => {}
  }

  :idle(round) = @watches[Int(kind)].progress else return 0
  if round > until - cycle { return 0 }

  cycles = (until - cycle) / round * round
  @skipped = @skipped +% cycles
  cycles
}

fn IdleLoops.search(edit self, kind: Kind, registers: Registers, memory: Memory, cycle: Cycles) {
  changed = masks.bitmask_x64(page => @flipped[page] != 0)
  for edit watch in @watches {
    watch.recent.changed |= changed
    watch.distant.changed |= changed
  }

  @flipped = [0; page_count]
  @watches[Int(kind)].search(registers, memory, cycle)
}

// A search holds the cycle that it began in. That's at the second use of the port, so a loop that's
// forgotten in each turn never pays for a snapshot.
type Progress = unstarted | started | searching(Cycles) | idle(Round)

// A snapshot has to last a round to be of use, so each lasts longer than the one before. But one
// from before the loop began is useless for as long as it lasts. So `recent` lasts at most
// `longest_recent`, and `distant` is there for the rounds that are longer.
//
// During a search, `due` is when the first of them expires. Otherwise it's 0.
type Watch {
  progress: Progress = :unstarted,
  due: Int = 0,
  recent: Snapshot = Snapshot {},
  distant: Snapshot = Snapshot {},
}

const shortest_life = 256
const longest_recent = 1 << 22
const longest_life = 1 << 61  // This only keeps `expires` from overflowing.

// Its snapshots stay until the next search begins, which replaces one and blanks the other.
inline fn Watch.forget(edit self) { (@progress, @due) = (:unstarted, 0) }

inline fn Watch.search(edit self, registers: Registers, memory: Memory, cycle: Cycles) {
  if @progress is :searching(began) {
    life = shortest_life + 3 * (cycle - began).clamp(0, longest_life / 4)
    round = @recent.compare(registers, memory, cycle, min(life, longest_recent))
      else @distant.compare(registers, memory, cycle, life)
    if round is some(cycles) {
      (@progress, @due) = (:idle(cycles), 0)
      return
    }
  } else {
    @progress = :searching(cycle)
    @recent.retake(registers, memory, cycle, shortest_life, 0)
    (@distant.digest, @distant.expires) = (no_digest, cycle + longest_recent)
  }

  @due = min(@recent.expires, @distant.expires)
}

// The handheld as it was in `cycle`. `copies` has its pages that are `saved`, frozen so that copies
// of a link needn't each have their own. Memory can differ only in the pages that have `changed`.
//
// `digest` and `witness` are for telling quickly that it's different. The witness is the address at
// which memory last differed, such as a counter's.
type Snapshot {
  digest: u64 = no_digest,
  witness: u16 = 0,
  witness_byte: u8 = 0,
  registers: Registers = Registers {},
  cycle: Cycles = 0,
  expires: Int = 0,
  changed: Pages = 0,
  saved: Pages = 0,
  copies: Frozen<List<Page>>? = none,
}

data Page { number: u8, bytes: List<u8> } where number < page_count and bytes.size == page_size

// No registers have this one, so a snapshot that has it resembles nothing.
const no_digest = u64.max_value()

inline fn digest_of(r: Registers) -> u64 {
  (u64(r.a) << 48) | (u64(r.b) << 40) | (u64(r.c) << 32) | (u64(r.x) << 16) | u64(r.y)
}

inline fn Snapshot.resembles(self, registers: Registers, memory: Memory) -> Bool {
  digest_of(registers) == @digest and memory[@witness] == @witness_byte
}

// Returns the round, if the handheld is just as it was. A new snapshot would last for `life`.
inline fn Snapshot.compare(
  edit self,
  registers: Registers,
  memory: Memory,
  cycle: Cycles,
  life: Int,
) -> Round? {
  proved require 0 <= life <= longest_life

  if @resembles(registers, memory) and registers == @registers {
    if @first_difference(memory) is some((at, byte)) {
      (@witness, @witness_byte) = (at, byte)
    } else if @changed & ~@saved == 0 {
      return Round.of(cycle - @cycle)
    } else {
      // It changed a page that wasn't saved, so there's no telling until next time.
      @retake(registers, memory, cycle, life, @saved | @changed)
    }
  }

  if cycle >= @expires { @retake(registers, memory, cycle, life, 0) }
  none
}

inline fn Snapshot.retake(
  edit self,
  registers: Registers,
  memory: Memory,
  cycle: Cycles,
  life: Int,
  pages: Pages,
) {
  proved require 0 <= life <= longest_life

  (@digest, @witness_byte, @registers) = (digest_of(registers), memory[@witness], registers)
  (@cycle, @expires, @changed, @saved) = (cycle, cycle + life, 0, pages)
  @copies = if pages == 0 { none } else { Frozen.of(copy_of(memory, pages)) }
}

fn copy_of(memory: Memory, pages: Pages) -> List<Page> {
  var copies = List<Page>(), rest = pages
  while rest != 0 {
    decreases rest

    number = masks.first_set_bit(rest)
    copies.push(Page { number: u8(number), bytes: memory.chunk(number, page_size) })
    rest = masks.clear_first_set_bit(rest)
  }

  copies
}

// The first saved byte that memory no longer has, with its address.
fn Snapshot.first_difference(self, memory: Memory) -> (u16, u8)? {
  for page in (try @copies).value {
    now = memory.chunk(page.number, page_size)
    if now != page.bytes {
      at = now.common_prefix(page.bytes).size
      return (u16(Int(page.number) * page_size + at), page.bytes[at])
    }
  }

  none
}
