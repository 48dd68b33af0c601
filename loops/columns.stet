// Computes a formula for up to 256 turns of a loop at once. A column has one byte for each turn.

must not panic

import ./graph { Operation }

pub const most_turns = 256

pub type Turns = Int where 0 <= it <= most_turns
pub type Column = [u8; most_turns]

// A position in a list of columns.
pub type Slot = u16

pub data Calculation { operation: Operation, out: Slot, p: Slot, q: Slot, r: Slot }

// Whether all of its slots are in a list of `count` columns.
pub fn Calculation.fits(self, count: Size) -> Bool { max(max(@out, @p), max(@q, @r)) < count }

// Each turn of `entry` is the turn before's `exit`.
pub data Carry { entry: Slot, exit: Slot }

pub fn Carry.fits(self, count: Size) -> Bool { max(@entry, @exit) < count }

pub inline fn calculate(edit columns: [Column], step: Calculation) {
  proved require step.fits(columns.size)

  match step.operation {
    :add => calculate_as(edit columns, step, :add)
    :subtract => calculate_as(edit columns, step, :subtract)
    :both => calculate_as(edit columns, step, :both)
    :either => calculate_as(edit columns, step, :either)
    :differ => calculate_as(edit columns, step, :differ)
    :halve => calculate_as(edit columns, step, :halve)
    :equal => calculate_as(edit columns, step, :equal)
    :less => calculate_as(edit columns, step, :less)
    :choose => calculate_as(edit columns, step, :choose)
  }
}

// Whole columns take only a few vector instructions, so it isn't worth stopping at the last turn.
inline fn calculate_as(edit columns: [Column], step: Calculation, operation: Operation) {
  proved require step.fits(columns.size)

  (out, p, q, r) = (step.out, step.p, step.q, step.r)
  for block in 0..4 {
    var row = [u8(0); 64]
    for k in 0..64 {
      at = block * 64 + k
      row[k] = operation.of(columns[p][at], columns[q][at], columns[r][at])
    }

    for k in 0..64 { columns[out][block * 64 + k] = row[k] }
  }
}

// Fills all of `entry` but its first turn, when `exit` doesn't depend on it.
pub inline fn delay(edit columns: [Column], carry: Carry) {
  proved require carry.fits(columns.size)

  for start in [0, 64, 128, 191] {
    var row = [u8(0); 64]
    for k in 0..64 { row[k] = columns[carry.exit][start + k] }
    for k in 0..64 { columns[carry.entry][start + k + 1] = row[k] }
  }
}

// Does the same when the exits do depend on the entries, so that the turns have to go one by one.
pub fn recur(edit columns: [Column], steps: [Calculation], carries: [Carry], turns: Turns) {
  proved require steps.all(step => step.fits(columns.size))
  proved require carries.all(carry => carry.fits(columns.size))

  for turn in 1..turns {
    at = turn - 1
    for step in steps {
      // An arm for each operation reads only the operands that it needs.
      match step.operation {
        :add => calculate_one(edit columns, step, :add, at)
        :subtract => calculate_one(edit columns, step, :subtract, at)
        :both => calculate_one(edit columns, step, :both, at)
        :either => calculate_one(edit columns, step, :either, at)
        :differ => calculate_one(edit columns, step, :differ, at)
        :halve => calculate_one(edit columns, step, :halve, at)
        :equal => calculate_one(edit columns, step, :equal, at)
        :less => calculate_one(edit columns, step, :less, at)
        :choose => calculate_one(edit columns, step, :choose, at)
      }
    }

    for carry in carries { columns[carry.entry][turn] = columns[carry.exit][at] }
  }
}

inline fn calculate_one(edit columns: [Column], step: Calculation, operation: Operation, at: Int) {
  proved require step.fits(columns.size), 0 <= at < most_turns

  p = columns[step.p][at]
  q = if operation == :halve { 0 } else { columns[step.q][at] }
  r = if operation == :choose { columns[step.r][at] } else { 0 }
  columns[step.out][at] = operation.of(p, q, r)
}

// This and `running_xor` do the same when each turn only combines its entry with an input, which is
// in `carry.exit`. They take eight turns at a time, as the bytes of a u64.
pub inline fn running_sum(edit columns: [Column], carry: Carry, turns: Turns) {
  proved require carry.fits(columns.size)

  // The even and odd bytes are added apart, so that there's room for what they carry.
  (evens, each_lane) = (u64(0x00ff_00ff_00ff_00ff), u64(0x0001_0001_0001_0001))
  var total = u64(columns[carry.entry][0])
  for word in 0..turns.ceil_div(8) {
    inputs = columns[carry.exit].load_le64(word * 8)
    (even, odd) = (inputs & evens, (inputs >> 8) & evens)
    pairs = (even +% odd) *% each_lane
    before = (pairs <<% 16) +% (total & 0xff) *% each_lane
    columns[carry.entry].store_le64(word * 8, (before & evens) | (((before +% even) & evens) <<% 8))
    total = total +% (pairs >> 48)
  }
}

pub inline fn running_xor(edit columns: [Column], carry: Carry, turns: Turns) {
  proved require carry.fits(columns.size)

  each_byte = u64(0x0101_0101_0101_0101)
  var total = u64(columns[carry.entry][0])
  for word in 0..turns.ceil_div(8) {
    var sums = columns[carry.exit].load_le64(word * 8)
    for shift in [8, 16, 32] { sums ^= sums <<% shift }
    columns[carry.entry].store_le64(word * 8, (sums <<% 8) ^ (total *% each_byte))
    total ^= sums >> 56
  }
}

// A cell's next value, by a turn's input and then by its last value.
pub type Table = [Column; 256]

pub simd fn tabulate(
  edit columns: [Column],
  steps: [Calculation],
  carry: Carry,
  input: Slot?,
) -> Box<Table> {
  proved require steps.all(step => step.fits(columns.size))
  proved require carry.fits(columns.size), (input else 0) < columns.size

  var answers = Box.of([[u8(0); most_turns]; 256])
  for value, edit byte in columns[carry.entry] { byte = u8(value) }
  for value, edit row in answers.value {
    if input is some(slot) { columns[slot] = [u8(value); most_turns] }
    for step in steps { calculate(edit columns, step) }
    row = columns[carry.exit]
  }

  answers
}

pub inline fn look_up(edit columns: [Column], carry: Carry, answers: Table, turns: Turns) {
  proved require carry.fits(columns.size)

  var value = columns[carry.entry][0]
  for turn in 1..turns {
    value = answers[columns[carry.exit][turn - 1]][value]
    columns[carry.entry][turn] = value
  }
}

// The first turn in which a condition is false, or `most_turns`.
pub inline fn first_false(column: Column) -> Turns { column.find_or_end(0) }

pub inline fn count_true(column: Column, turns: Turns) -> Int {
  claim 0 <= result <= most_turns

  var count = 0
  for block in 0..4 {
    var bits: u64 = 0
    for k in 0..64 {
      bits |= if column[block * 64 + k] != 0 { u64(1) << k } else { 0 }
    }

    wanted = (turns - block * 64).clamp(0, 64)
    count += (if wanted == 64 { bits } else { bits & ((u64(1) << wanted) - 1) }).count_ones()
  }

  count
}
