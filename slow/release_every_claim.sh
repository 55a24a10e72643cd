#!/bin/sh
# Releases a program whose own claims rest on each call's. Run it from the package's top.

. test/callers/common.sh

release_caller every_claim "must only panic explicitly"
expect_lines "$(out/main)" "10 points" "1 and 1 copies" "[240000, 0, -240000, 0]"
