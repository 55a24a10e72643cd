#!/bin/sh
# Releases a program that uses the whole package.

. test/callers/common.sh

release_caller every_call "must only panic explicitly"
expect_lines "$(out/main)" \
  "8 points" "picked true, pinned false" "[1, 0, 0, 1, 1, 2] false 1" \
  "2 colors" "['a', 'b', 'a', 'b']" "['a', 'b', 'a', 'b']" "['a', 'b', 'c', 'd']" "2 only slide"
