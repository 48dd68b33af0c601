#!/bin/sh
# Runs the examples in README.md. Inside the package, its name has no `local/` in front.
set -e
mkdir -p tmp

# Prints the page's nth block in a language.
block() {
  awk -v fence="\`\`\`$1" -v wanted="$2" '
    /^```/ { is_inside = $0 == fence && ++seen == wanted; next }
    is_inside' README.md
}

# Each example is followed by what it prints.
for n in 1 2; do
  block stet $n | sed 's|^import local/|import |' > tmp/example$n.stet
  stet build tmp/example$n.stet --dev -o tmp/example$n >&2
  tmp/example$n > tmp/example$n.txt
  block text $n | diff - tmp/example$n.txt
done
