#!/bin/sh
# Runs each example in README.md as a new user would, and compares what it prints with what's shown.
set -eu

package=$PWD
work=$(mktemp -d)
trap 'rm -rf "$work"' EXIT
cd "$work"

# Each block of Stet is a whole program, and the block of text after it is its output.
awk '
  /^```stet$/ { file = ++count ".program"; next }
  /^```text$/ { file = count ".output"; next }
  /^```/ { file = ""; next }
  file { print > file }
' "$package/README.md"

stet new meter tool empty
cd meter
stet add "$package" lab/thumbdrive

for program in ../*.program; do
  cp "$program" src/main.stet
  stet run src/main.stet > ../printed
  diff "${program%.program}.output" ../printed
done

# A user's release can be refused for a guard in this package, even though its own proofs pass.
stet release
