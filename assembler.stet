// Turns assembly text into a handheld's program. Each line is `label: name operand ; comment`, and
// any part can be left out. An operand is a label, or a number such as 42 or 0x2a. In place of an
// instruction, `bytes 1 2 3` puts those bytes in the program.

pub module

must not panic

import ./hardware/cpu { Opcode, memory_size }

pub type Mistake =
  | unknown_instruction(Text)
  | wrong_operand_count(Text)
  | unknown_operand(Text)
  | operand_too_large(Text)
  | invalid_label(Text)
  | duplicate_label(Text)
  | out_of_memory

pub data AssemblyError { line_number: Int, mistake: Mistake }

AssemblyError is Shown {
  fn text(self) -> Text {
    reason = match @mistake {
      :unknown_instruction(name) => "{name} isn't an instruction"
      :wrong_operand_count(name) => "{name} has the wrong number of operands"
      :unknown_operand(word) => "{word} is neither a number nor a label"
      :operand_too_large(word) => "{word} is too large here"
      :invalid_label(label) => "\"{label}\" isn't a label: use a letter, then letters, digits or _"
      :duplicate_label(label) => "there's already a label named {label}"
      :out_of_memory => "the program doesn't fit in {memory_size} bytes"
    }

    "line {@line_number}: {reason}"
  }
}

// Room that's been left for an operand, which is filled in once every label is known.
data Gap { line_number: Int, word: Str, at: Size, size: Int }

spec fn Gap.fits(self, program: [u8]) -> Bool { 0 <= @size <= program.size - @at }

pub fn assemble(source: Str) -> List<u8> fails AssemblyError {
  claim terminates

  var program = List<u8>(), labels = Map<Text, Int>(), gaps = List<Gap>()
  for index, line in source.lines() {
    invariant every gap in gaps { gap.fits(program) }

    line_number = index + 1
    (label, words) = split_line(line)
    if label is some(name) {
      if not is_label(name) {
        fail AssemblyError { line_number, mistake: :invalid_label(name) }
      }

      if labels.has(name) {
        fail AssemblyError { line_number, mistake: :duplicate_label(name) }
      }

      labels[name] = program.size
    }

    name = words.first() else continue
    var size = 1
    if name != "bytes" {
      opcode = Opcode.from_name(name)
        else fail AssemblyError { line_number, mistake: :unknown_instruction(name) }
      size = opcode.operand_size
      if words.size != 1 + Int(size > 0) {
        fail AssemblyError { line_number, mistake: :wrong_operand_count(name) }
      }

      program.push(u8(Int(opcode)))
    }

    for word in words[1..] {
      gaps.push(Gap { line_number, word, at: program.size, size })
      program.grow_by(size, 0)
    }

    if program.size > memory_size { fail AssemblyError { line_number, mistake: :out_of_memory } }
  }

  for gap in gaps { fill(edit program, gap, labels) }

  program
}

fn split_line(line: Str) -> (Str?, List<Str>) {
  (code, _) = line.cut(';')
  (before, after) = code.cut(':')
  if after is some(rest) {
    (before.trim(), rest.words().list())
  } else {
    (none, code.words().list())
  }
}

fn is_label(name: Str) -> Bool {
  name.bytes.first() is some(first)
    and first.is_letter()
    and name.bytes.all(byte => byte.is_letter() or byte.is_digit() or byte == '_')
}

fn fill(edit program: List<u8>, gap: Gap, labels: Map<Text, Int>) {
  proved require gap.fits(program)

  line_number = gap.line_number
  number = if gap.word.strip_prefix("0x") is some(digits) {
    digits.parse_size_clamped(radix: 16)
  } else {
    gap.word.parse_size_clamped()
  }

  var rest = (number else labels.get(gap.word))
    else fail AssemblyError { line_number, mistake: :unknown_operand(gap.word) }
  for at in gap.at..gap.at + gap.size {
    program[at] = u8.wrap(rest)
    rest >>= 8
  }

  if rest != 0 {
    fail AssemblyError { line_number, mistake: :operand_too_large(gap.word) }
  }
}
