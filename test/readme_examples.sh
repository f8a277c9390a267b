#!/bin/sh
# Each program in README.md has to print the block that follows it.
set -e
folder=tmp/readme_examples
mkdir -p $folder
trap 'rm -rf $folder' EXIT

# Inside the package, it's imported by its own name.
awk -v folder=$folder '
  /^```/ && file { file = ""; next }
  /^```stet$/ { file = folder "/example_" ++count ".stet"; next }
  /^```$/ { file = folder "/example_" count ".txt"; next }
  file { sub("^import tools/fixcheck", "import fixcheck"); print > file }
' README.md

for program in $folder/*.stet; do
  printed=$(stet run "$program")
  printf '%s\n' "$printed" | diff "${program%.stet}.txt" -
done
