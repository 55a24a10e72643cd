#!/bin/sh
# Releases a program that uses the whole package.

. test/callers/common.sh

release_caller every_call "must only panic explicitly"

# It has no claims, so it shouldn't have to wait for any of ours. A `proved require` on a `pub fn`
# would make it, even if that function's module is private.
expect_lines "$(stet prove --json | grep -o '"claims":\[[^]]*]')" '"claims":[]'

expect_lines "$(out/main -1 0 9223372036854775807)" \
  "8 points" "picked true, pinned false" "[1, 0, 0, 1, 1, 2] false 1" \
  "2 colors" "['a', 'b', 'a', 'b']" "['a', 'b', 'a', 'b']" "['a', 'b', 'c', 'd']" "2 only slide" \
  "-1: repeats rounds points tiles colors" "0: repeats points tiles colors" \
  "9223372036854775807: repeats rounds colors"
