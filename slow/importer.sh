#!/bin/sh
# Proves and runs the README's examples in a project of their own. An importer proves this package's
# claims again, without proofs/found/ and with a shorter search, so a proof that only just passes
# here can stop their release. Run this from the project's top after changing a proof or an example.
set -e
package=$PWD
folder=$(mktemp -d)
trap 'rm -rf "$folder"' EXIT
cd "$folder"
stet new game tool empty >/dev/null
cd game
stet add "$package" story/leftbehind
sed -n '/^```stet$/,/^```$/p' "$package/README.md" | grep -v '^```' >src/main.stet
stet prove --fresh

# The program has to print the block of text that follows the example with this number.
expect_example() {
  shown=$(awk -v wanted="$1" '
    /^```stet$/ { number += 1 }
    is_inside && /^```$/ { exit }
    is_inside { print }
    number == wanted && /^```text$/ { is_inside = 1 }
  ' "$package/README.md")
  printed=$(stet run)
  if [ "$printed" != "$shown" ]; then
    printf 'Example %s printed this instead:\n%s\n' "$1" "$printed" >&2
    exit 1
  fi
}

replace_main() {
  sed '/^fn main() {$/,/^}$/d' src/main.stet >../rest.stet
  printf '\nfn main() {\n  %s\n}\n' "$1" | cat ../rest.stet - >src/main.stet
}

expect_example 1
replace_main 'bribe_the_guard()'
expect_example 2
replace_main 'track_down_a_stray_link()'
expect_example 3
echo "Each example prints what README.md shows."
