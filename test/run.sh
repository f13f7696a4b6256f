#!/bin/sh
# Runs the built program, $PROGRAM, in an empty folder, on the largest seed.
set -e

code=hard-18446744073709551615
"$PROGRAM" new exams/spring --level hard --seed "${code#hard-}"
"$PROGRAM" sheet $code | cmp - exams/spring/$code.svg
grep -q '</svg>' exams/spring/$code-key.svg

# The key's own answer is accepted, and the same answer backward is refused.
answer=$("$PROGRAM" key $code | sed -n 4p)
"$PROGRAM" mark $code "$answer"
backward=
for letter in $answer; do backward="$letter $backward"; done
status=0
"$PROGRAM" mark $code "$backward" > verdict || status=$?
test $status = 1
grep -q 'It goes against' verdict

# A bad head start is refused before even the folder is made.
status=0
"$PROGRAM" new refused --given 100 || status=$?
test $status = 2
test ! -e refused
