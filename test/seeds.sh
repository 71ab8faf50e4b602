#!/bin/sh
# Teachers hand out seeds. If this fails, their worksheets no longer match. It tries far more seeds
# than the unit tests can, since a small change to a trap or a mistake moves only a few exercises.
set -eu

traps=$("$PROGRAM" list | cut -d ' ' -f 1)
mistakes='lost-write lost-compensation skipped-history double-redo jumped-stamp undid-committed
  undid-missing double-undo undid-compensation left-uncommitted unfinished-rollback
  trusted-torn-commit trusted-torn-page skipped-all'

for trap in $traps; do
  for seed in $(seq 0 199); do
    "$PROGRAM" dump "$trap" "$seed" >> full
    "$PROGRAM" dump "$trap" "$seed" --small >> small
  done

  for seed in $(seq 0 19); do
    for mistake in $mistakes; do
      "$PROGRAM" dump "$trap" "$seed" --keep "$mistake" >> kept
    done
  done
done

cksum full small kept > sums
diff - sums <<END
1601070264 462336 full
1206652056 244880 small
1893686516 355952 kept
END
