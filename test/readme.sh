#!/bin/sh
# Checks that each of README.md's library examples compiles, as a module in src/.
set -e
project=$(dirname "$0")/..

mkdir src
cp "$project"/src/*.stet src/
cp "$project/package.stet" .
awk '/^```$/ { file = "" } file { print > file } /^```stet$/ { file = "src/example_" ++count ".stet" }' \
  "$project/README.md"

for example in src/example_*.stet; do
  stet check "$example"
done
