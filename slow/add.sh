#!/bin/sh
# Adds the package to a new program, as a user would. That proves it again with a shorter search
# and without proofs/, so it can fail when the gate passes. Run it from the project's top.
set -e
package=$PWD
user=$(mktemp -d)
trap 'rm -rf "$user"' EXIT
stet new "$user/program" tool empty > /dev/null
cd "$user/program"
stet add "$package" local/cablelink

# README.md says that a user can claim this of their own function.
cat > src/main.stet << 'END'
import local/cablelink { Handheld, Link, Pull, Setup }
import local/cablelink/assembler { assemble }

fn switches(source: Str) -> Int {
  claim never panics except ["deep recursion"]
  claim terminates

  handheld = Handheld { program: assemble(source), hertz: 1000 }
  cablelink.run(Setup { left: handheld, right: handheld }, 1s).switches
}

fn play(setup: Setup, frame: Duration, pull: Pull, address: Int) -> Bool {
  claim never panics except ["deep recursion"]
  claim terminates

  var link = Link.new(setup)
  link.pull(pull)
  _ = link.advance(frame)
  var saved = copy link
  saved.plug_in()
  saved.write(:left, address, [1])
  saved.reset(:right)
  saved.is_plugged_in() and saved.state(:left) == link.state(:left)
}

fn main() {
  idle = Handheld { program: [], hertz: 1000 }
  is_same = play(Setup { left: idle, right: idle }, 1s, Pull { at: 0s }, 0)
  Console.print("{switches("nop")} {is_same}")
}
END
stet prove
