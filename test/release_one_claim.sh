#!/bin/sh
# Releases a program whose own claim rests on the package's. slow/ has one that relies on more.

. test/callers/common.sh

release_caller one_claim
expect_lines "$(out/main)" 4
