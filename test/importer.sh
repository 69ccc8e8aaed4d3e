#!/bin/sh
# Checks that another project can add the package, as the README says to, and be released.
#
# Such a release proves the package's guards again for its own types, by other rules than a program
# in this folder does. So the project is made outside this one.

set -eu
package=$PWD
folder=$(mktemp -d)
trap 'rm -rf "$folder"' EXIT

stet new "$folder/app" tool empty
cd "$folder/app"
rm -f src/main.tests
stet add "$package" flight/ticksort

# Releases the program that's on standard input, and expects it to print these lines.
check_release() {
  cat > src/main.stet
  stet release
  out/main > "$folder/printed"
  printf '%s\n' "$@" | diff - "$folder/printed"
}

sed -n '/^```stet$/,/^```$/{/^```/!p;}' "$package/README.md" |
  check_release "no round takes over 17 ticks" "this one takes up to 3" "[10, 30]"
