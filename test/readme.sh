#!/bin/sh
# Runs README.md's examples as they're shown, in a program that has added the package.
set -eu

package=$PWD
folder=$(mktemp -d)
trap 'rm -rf "$folder"' EXIT
cd "$folder"
stet new reader tool empty > /dev/null
cd reader
rm -f src/main.tests
stet add "$package" geometry/outline > /dev/null

# Prints the first example under a heading.
example() {
  sed -n "/^#* $1\$/,/^\`\`\`\$/p" "$package/README.md" | sed '1,/^```stet$/d; $d'
}

# Runs the program on standard input, and expects it to print just these lines.
prints() {
  cat > src/main.stet
  stet run src/main.stet > printed.txt
  printf '%s\n' "$@" | diff - printed.txt
}

example 'outline' | prints '3 and 4 vertices' '600 to 750' '50 to 50' inside undecided outside
example 'Thinning a summary' | prints '1020 to 1432'

example 'Checking clearance' | prints 'It kept clear.' '1414.2135623730946 to 1800'
for emptied in 'robot' 'zone' 'robot|zone'; do
  example 'Checking clearance' | grep -Ev "($emptied)\.add" | prints 'There was nothing to check.'
done
