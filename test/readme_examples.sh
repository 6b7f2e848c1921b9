#!/bin/sh
# Adds the package to a new project, as a user would, and runs each example in README.md there. Each
# has to print the block of text that follows it.
set -eu

package=$PWD
project=$(mktemp -d)
trap 'rm -rf "$project"' EXIT

stet new "$project" tool empty
cd "$project"
stet add "$package" local/bitprofile

awk '
  /^```stet$/ { file = "example" (++count) ".stet"; next }
  /^```text$/ { if (count > shown) file = "example" (++shown) ".txt"; next }
  /^```$/ { file = ""; next }
  file { print > file }
' "$package/README.md"

for example in example*.stet; do
  stet run "$example" > printed.txt
  diff "${example%.stet}.txt" printed.txt
done
