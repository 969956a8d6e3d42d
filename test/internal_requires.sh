#!/bin/sh
# A caller's release proves a `pub` function's `proved require` again, with every claim that it rests
# on, which takes minutes and may fail. So such a function has to be `internal`.
set -eu

awk '
  /^[a-z ]*fn / { head = $0 }
  /^ *proved require/ && head ~ /^pub / { print FILENAME ": " head; is_wrong = 1 }
  END { exit is_wrong }
' ./*.stet proofs/*.stet
