#!/bin/sh
# Codes on printed sheets have to keep their meaning. This sums each sheet's picture and legend.
# The cliffs that are named have a step too faint to count, which mustn't get them passed over.
set -e

codes="easy-120 medium-32 hard-203"
for seed in $(seq 0 19); do codes="$codes easy-$seed medium-$seed hard-$seed"; done

sum=$(for code in $codes; do "$PROGRAM" sheet $code | sed '/What you may assume/,$d'; done | cksum)
echo "$sum"
test "$sum" = "3761946523 2862194"

# `new` picks seeds below a million, so this takes 500 from all over that range at each level. A
# change to one in a hundred of a level's cliffs has about one chance in 150 of missing them all.
# src/codes.tests has the rare cliffs that are right at a measured limit.
# Each row has a level, the first of 100 seeds, and a sum of their sheets, of their keys without the
# one right answer, and of those answers.
row() {
  level=$1 first=$2
  seeds=$(seq $first 1999 $((first + 99 * 1999)))
  for seed in $seeds; do "$PROGRAM" new . --level $level --seed $seed > /dev/null; done
  sheets=$(for seed in $seeds; do sed '/What you may assume/,$d' $level-$seed.svg; done | cksum)
  keys=$(for seed in $seeds; do sed '/One right answer/{n;d;}' $level-$seed-key.svg; done | cksum)
  answers=$(for seed in $seeds; do sed '/One right answer/!d;N' $level-$seed-key.svg; done | cksum)
  echo "$level $first sheets ${sheets% *} keys ${keys% *} answers ${answers% *}"
}

rows=
for level in easy medium hard; do
  for first in 2098 202098 402098 602098 802098; do
    row $level $first > $level-$first.row &
    rows="$rows $level-$first.row"
  done
done
wait

# A ticket that asks for other keys may change their sums. If a sum of sheets changes, compare the
# two builds' pictures: unless only the style differs, printed codes have lost their meaning.
cat $rows > found
diff - found <<END
easy 2098 sheets 2716850045 keys 3870167053 answers 48047878
easy 202098 sheets 2783823939 keys 2002875449 answers 457745139
easy 402098 sheets 3933541301 keys 2596168922 answers 3748876415
easy 602098 sheets 1031416034 keys 1627595999 answers 3858327552
easy 802098 sheets 216166080 keys 2529213536 answers 334181947
medium 2098 sheets 368526934 keys 1610796683 answers 2842424736
medium 202098 sheets 1191321768 keys 2017726308 answers 325320729
medium 402098 sheets 751110647 keys 3460030859 answers 623783527
medium 602098 sheets 3076171236 keys 362143258 answers 546338904
medium 802098 sheets 1770195844 keys 2927448299 answers 2167667189
hard 2098 sheets 1623869608 keys 2162235196 answers 87115480
hard 202098 sheets 1888987954 keys 4065707253 answers 4259431386
hard 402098 sheets 1794404564 keys 1110217346 answers 4122154610
hard 602098 sheets 808793735 keys 2509038508 answers 3544924693
hard 802098 sheets 3028145251 keys 2440750751 answers 335334940
END
