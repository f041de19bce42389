#!/bin/bash
# Runs README.md's example on the built server, and compares its replies with those that are shown.
set -euo pipefail
readme="$(dirname "$0")/../README.md"

block() { sed -n "/^\`\`\`$1\$/,/^\`\`\`\$/p" "$readme" | sed '1d;$d'; }
without_codes() { sed -E 's/code=[0-9a-f]{8}$/code=/'; }

block bash | sed -e '/^stet build$/d' -e 's|tmp/main|"$PROGRAM"|' -e "s/4190/$PORT/" > example.sh
TMPDIR=$PWD timeout 50 bash example.sh | grep -v '^listening on ' > replies.txt
diff <(block text | without_codes) <(without_codes < replies.txt)
