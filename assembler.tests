test "labels can be used before and after their lines" {
  source = """
    ; Comments, blank lines and a label on its own take no room: none at all.

    top:
          load table   ; 3 bytes
          add 0x2A
          jump top
    table: bytes 7 0xff table
    """
  expect assemble(source) == [3, 8, 0, 10, 42, 21, 0, 0, 7, 255, 8]
}

test "lines can end with CR LF, and a label can have an instruction's name" {
  expect assemble("send:\r\n\tsend\r\n\tjump send ; again: and again\r\n") == [27, 21, 0, 0]
}

fn mistake_in(source: Str) -> Text {
  _ = assemble(source) catch e { return "{e}" }
  "none"
}

test mistake_in {
  ""                => "none"
  "nop\nfly"        => "line 2: fly isn't an instruction"
  "set"             => "line 1: set has the wrong number of operands"
  "nop 1"           => "line 1: nop has the wrong number of operands"
  "jump away"       => "line 1: away is neither a number nor a label"
  "set -1"          => "line 1: -1 is neither a number nor a label"
  "set 256"         => "line 1: 256 is too large here"
  "jump 0x10000"    => "line 1: 0x10000 is too large here"
  "12: nop"         => "line 1: \"12\" isn't a label: use a letter, then letters, digits or _"
  "a: nop\na: halt" => "line 2: there's already a label named a"
}

test "a number that's too large for any operand is still a number" {
  word = each("9223372036854775808", "0x10000000000000000")
  expect assemble("set {word}") fails AssemblyError { mistake: :operand_too_large(_), .. }
}

test "a label can be a byte, if its address fits in one" {
  program = assemble("jump end\nbytes end\n{"nop\n".repeat(251)}end:")
  expect program.size == 255 and program[..4] == [21, 255, 0, 255]
  expect mistake_in("jump end\nbytes end\n{"nop\n".repeat(252)}end:")
    == "line 2: end is too large here"
}

test "a program can fill memory, but no more" {
  full = "bytes{" 1".repeat(memory_size)}"
  expect assemble(full).size == memory_size
  expect mistake_in("{full}\nnop") == "line 2: the program doesn't fit in 65536 bytes"
}
