#!/bin/sh
# Runs the examples in README.md. Inside the package, its name has no `local/` in front.
set -e
mkdir -p tmp

# Prints the page's nth block in a language.
block() {
  awk -v fence="\`\`\`$1" -v wanted="$2" '
    /^```/ { is_inside = $0 == fence && ++seen == wanted; next }
    is_inside' README.md
}

run_example() {
  block stet "$1" | sed 's|^import local/|import |' > "tmp/example$1.stet"
  stet build "tmp/example$1.stet" --dev -o "tmp/example$1" >&2
  "tmp/example$1" > "tmp/example$1.txt"
}

run_example 1
echo '133 25' | diff - tmp/example1.txt
run_example 2
block text 1 | diff - tmp/example2.txt
