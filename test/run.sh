#!/bin/sh
# Tries the built program, $PROGRAM, in an empty folder.
set -eu

# The same seed gives the same bytes in every run, even with --outage or --trim, and a shrunken disk
# is smaller.
for trap in $("$PROGRAM" list | cut -d ' ' -f 1); do
  "$PROGRAM" dump "$trap" 7 > first
  "$PROGRAM" dump "$trap" 7 > second
  "$PROGRAM" dump "$trap" 7 --small > small
  "$PROGRAM" dump "$trap" 7 --outage 1 > with_outage
  "$PROGRAM" dump "$trap" 7 --trim > trimmed
  cmp first second
  cmp first with_outage
  cmp first trimmed
  test "$(head -c 2 first)" = PA
  test "$(wc -c < small)" -lt "$(wc -c < first)"
done

# Each worked solution passes, and a student who does nothing is stopped.
for trap in $("$PROGRAM" list | cut -d ' ' -f 1); do
  for seed in 0 1 2 3 4 5 6 7 8 9 18446744073709551615; do
    "$PROGRAM" solve "$trap" "$seed" > steps
    "$PROGRAM" play "$trap" "$seed" < steps > out
    code=0
    echo done | "$PROGRAM" play "$trap" "$seed" > out || code=$?
    test "$code" = 1
    grep -q '^UNSAFE: done' out
  done
done

# So does each worked solution with an outage, whether that comes early, late or never.
for trap in $("$PROGRAM" list | cut -d ' ' -f 1); do
  for write in $(seq 1 20) 99; do
    "$PROGRAM" solve "$trap" 7 --outage "$write" > steps
    "$PROGRAM" play "$trap" 7 --outage "$write" < steps > out
    if grep -q '^# The power failed' steps; then
      grep -q '^Safe, but the power failed' out
    else
      grep -q '^The outage never came' out
    fi
  done
done

# A long sitting, after a line of 10 MB that isn't text.
{
  head -c 10000000 /dev/zero | tr '\0' '\377'
  echo
  yes 'skip 1' | head -n 50000
  "$PROGRAM" solve perfect-storm 3
} > steps
"$PROGRAM" play perfect-storm 3 < steps > out
test "$(tail -n 1 out)" = 'No mistakes.'

# A long sitting that winds a page back over and over, and loses power in the last write allowed.
{
  yes 'redo 11' | head -n 50000
  "$PROGRAM" solve torn-page 7
} > steps
"$PROGRAM" play torn-page 7 --outage 99 < steps > out
test "$(grep -c '^Safe, but the power failed' out)" = 1
test "$(tail -n 1 out)" = 'No mistakes.'

# A long trimmed sitting, in which winding a page back brings the missing rows back just once.
{
  yes 'skip 2' | head -n 25000
  yes 'redo 3' | head -n 25000
  echo 'redo 4'
  "$PROGRAM" solve torn-page 14 --trim
} > steps
"$PROGRAM" play torn-page 14 --trim < steps > out
test "$(grep -c '^Left out as finished: T1\.$' out)" = 1
test "$(grep -c ' T1   commit$' out)" = 1
test "$(tail -n 1 out)" = 'No mistakes.'

# A long sitting of lucky redos, after a step with 1 MB of no-break spaces and a comment of 10 MB.
{
  printf undo
  yes "$(printf '\302\240')" | head -n 500000 | tr -d '\n'
  printf '#1'
  head -c 10000000 /dev/zero | tr '\0' '#'
  echo
  yes "$(printf 'redo 1\nredo 2')" | head -n 50000
  printf 'show\ndone\n'
} > steps
"$PROGRAM" play uncommitted 1 --small < steps > out
test "$(grep -c 'It now lacks record 2\.$' out)" = 25000
test "$(grep -c '<- undone$' out)" = 1
