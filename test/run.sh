#!/bin/sh
# Tries the built program, $PROGRAM, in an empty folder.
set -eu

# The same seed gives the same bytes in every run, and a shrunken disk is smaller.
for trap in $("$PROGRAM" list | cut -d ' ' -f 1); do
  "$PROGRAM" dump "$trap" 7 > first
  "$PROGRAM" dump "$trap" 7 > second
  "$PROGRAM" dump "$trap" 7 --small > small
  cmp first second
  test "$(head -c 2 first)" = PA
  test "$(wc -c < small)" -lt "$(wc -c < first)"
done
