#!/bin/sh
# Runs the built program, $PROGRAM, in an empty folder.
set -e

"$PROGRAM" sheet hard-18446744073709551615 > sheet.svg
grep -q '</svg>' sheet.svg
