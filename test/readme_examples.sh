#!/bin/sh
# Runs the README's `sh` blocks in order, and checks that they print its `text` blocks.
set -eu

blocks() { sed -n "/^\`\`\`$1\$/,/^\`\`\`\$/{/^\`\`\`/!p}" "$(dirname "$0")/../README.md"; }
shelf() { "$PROGRAM" "$@"; }

blocks sh > examples
blocks text > expected
[ -s examples ] || { echo "the README has no examples"; exit 1; }
. ./examples > printed 2>&1
diff expected printed
