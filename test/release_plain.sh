#!/bin/sh
# Releases commands that have nothing of their own to prove.

. test/callers/common.sh

release_caller square
expect_lines "$(out/main)" 4

# readme_block LANGUAGE prints what README.md has in a block of that language.
readme_block() {
  sed -n '/^```'"$1"'$/,/^```$/p' "$package/README.md" | grep -v '^```'
}

new_project readme tool empty
readme_block stet > src/main.stet
stet release
out/main > printed
expect_lines "$(grep -v '^color [0-3] at ' printed)" \
  "refused: the outline would touch or cross itself" "186 points"
expect_lines "$(grep -c '^color [0-3] at ' printed)" 12
expect_lines "$(cat printed)" "$(readme_block text)"
