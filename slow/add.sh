#!/bin/sh
# Adds the package to a new program, as a user would. That proves it again with a shorter search
# and without proofs/, so it can fail when the gate passes. Run it from the project's top.
set -e
package=$PWD
user=$(mktemp -d)
trap 'rm -rf "$user"' EXIT
stet new "$user/program" tool empty > /dev/null
cd "$user/program"
stet add "$package" local/cablelink
