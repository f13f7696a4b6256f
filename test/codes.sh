#!/bin/sh
# Codes on printed sheets have to keep their meaning. This sums each sheet's picture and legend.
# The cliffs that are named have a step too faint to count, which mustn't get them passed over.
set -e

codes="easy-120 medium-32 hard-203"
for seed in $(seq 0 19); do codes="$codes easy-$seed medium-$seed hard-$seed"; done

sum=$(for code in $codes; do "$PROGRAM" sheet $code | sed '/What you may assume/,$d'; done | cksum)
echo "$sum"
test "$sum" = "3761946523 2862194"
