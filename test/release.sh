#!/bin/sh
# Releases programs that use the package, as its users would, and checks what each one prints.
set -eu

package=$PWD
work=$(mktemp -d)
trap 'rm -rf "$work"' EXIT

stet new "$work/program" tool empty >/dev/null
cd "$work/program"
stet add "$package" local/questions >/dev/null

# Prints one of README.md's blocks, given its language and its number among those in that language.
block() {
  awk -v fence="\`\`\`$1" -v wanted="$2" '
    $0 == fence { inside = ++count == wanted; next }
    /^```/ { inside = 0 }
    inside
  ' "$package/README.md"
}

# Releases src/main.stet, and compares what it prints with the standard input.
release() {
  echo "Releasing $1"
  cat >"$work/expected"
  stet release
  out/main >"$work/printed"
  diff "$work/expected" "$work/printed"
}

block stet 1 >src/main.stet
block text 1 | release "README.md's first example"

{
  block stet 2 | sed -e '$d' -e 's/^  problem = /  var problem = /'
  block stet 3 | sed 's/^/  /'
  echo "}"
} >src/main.stet
{
  block text 2
  echo "Took back bright for Lights."
} | release "README.md's second example, going back a step"
