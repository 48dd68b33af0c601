#!/bin/sh
# Adds the package to a new program, as a user would. That proves it again with a shorter search
# and without proofs/, so it can fail when the gate passes. Run it from the project's top.
set -e
package=$PWD
user=$(mktemp -d)
trap 'rm -rf "$user"' EXIT
stet new "$user/program" tool empty > /dev/null
cd "$user/program"
stet add "$package" local/cablelink

# README.md says that a user can claim this of their own function.
cat > src/main.stet << 'END'
import local/cablelink { Handheld, Setup }
import local/cablelink/assembler { assemble }

fn switches(source: Str) -> Int {
  claim never panics except ["deep recursion"]
  claim terminates

  handheld = Handheld { program: assemble(source), hertz: 1000 }
  cablelink.run(Setup { left: handheld, right: handheld }, 1s).switches
}

fn main() { Console.print("{switches("nop")}") }
END
stet prove
