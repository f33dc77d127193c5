#!/bin/sh
# Runs each example in README.md, and compares what it prints with the block that follows it. The
# examples import the package by its path here, where a user would have run `stet add`.
set -eu

rm -rf tmp/readme
mkdir -p tmp/readme
awk '
  /^```stet/ { number++; file = "tmp/readme/example_" number ".stet"; next }
  /^```output/ { file = "tmp/readme/example_" number ".txt"; next }
  /^```/ { file = ""; next }
  file != "" { sub(/acme\/crossfilter/, "../../crossfilter"); print > file }
' README.md

for example in tmp/readme/example_*.stet; do
  stet run "$example" > tmp/readme/printed
  diff "${example%.stet}.txt" tmp/readme/printed
done
