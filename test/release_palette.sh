#!/bin/sh
# Releases a program that has to prove its own lookups.

. test/callers/common.sh

release_caller palette "must only panic explicitly"
expect_lines "$(out/main)" red green green red
