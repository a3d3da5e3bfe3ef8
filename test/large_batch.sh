#!/bin/sh
# Asks the built program for advice on batches of a department's size, and far larger. Nothing may be
# left undecided.
set -eu
. "$(dirname "$0")/helpers.sh"

# Fifteen people, 40 steps and six choices of three options. Whoever prepares the batch also packs
# it, in a way that isn't known until the last choice, and whoever releases it does nothing else.
{
  printf 'step clear line: operator\nstep prepare: operator\ndifferent clear line, prepare\n'
  for i in $(seq 5); do
    printf 'step do %s: operator\nstep verify %s: checker\nstep log %s: anyone\n' "$i" "$i" "$i"
    printf 'choice result %s\noption passes\noption marginal\nstep retest %s: checker\n' "$i" "$i"
    printf 'option fails\nstep investigate %s: QA\nstep rework %s: operator\nend\n' "$i" "$i"
    echo "different do $i, verify $i, retest $i, investigate $i, rework $i, release"
  done
  echo 'choice packing'
  for pack in blister bottle sachet; do printf 'option %s\nstep %s: %s\n' $pack $pack $pack; done
  printf 'end\nsame prepare: blister, bottle, sachet\n'
  printf 'step label: operator\nstep count: checker\nstep close: operator\n'
  printf 'step review: QA\nstep release: QP\n'
  echo 'different release: clear line, prepare, label, count, close, review'
} > procedure
{
  printf 'a: operator, blister, bottle\nb: operator, bottle, sachet\n'
  printf 'all round: operator, blister, bottle, sachet\n'
  seq -f 'o%g: operator' 5
  seq -f 'c%g: operator, checker' 4
  printf 'qa: QA\nq1: operator, QA, QP\nq2: operator, checker, QA, QP\n'
} > roster
echo 'away all round' > batch
expect_decided 3 '  o1: risky (729 of 729 branches can be finished)' --batch batch
: > batch
expect_decided 0 '  all round: risky (729 of 729 branches can be finished)' --batch batch

# A supervisor who always takes the last safe line gets to the end.
while ! grep -q 'is complete' out; do
  name=$(sed -n 's/^Next: [a-z]* //p' out)
  safe=$(sed -n 's/^  \(.*\): safe$/\1/p' out | tail -n 1)
  if grep -q '^Next: step' out; then keyword=signed; else keyword=took; fi
  echo "$keyword $name: $safe" >> batch
  expect_decided 0 'The batch is ' --batch batch
done

# A thousand steps and 500 people, with half of the batch signed and one releaser left.
{
  for i in $(seq 500); do
    printf 'step do %s: operator\nstep verify %s: operator\n' "$i" "$i"
    printf 'different do %s, verify %s, release\n' "$i" "$i"
  done
  echo 'step release: QP'
} > procedure
{ seq -f 'q%g: operator, QP' 8; seq -f 'p%g: operator' 492; } > roster
{
  printf 'signed do %s: p1\n' $(seq 250)
  printf 'signed verify %s: p2\n' $(seq 250)
  seq -f 'away q%g' 7
} > batch
expect_decided 0 '  q8: stuck' --batch batch

# Only the open branches take time: here 1,024 of the 2^50.
for i in $(seq 50); do
  printf 'choice deviation %s\noption no\noption yes\nstep investigate %s: QA\nend\n' "$i" "$i"
done > procedure
echo 'Ana: operator' > roster
printf 'took deviation %s: no\n' $(seq 12 50) > batch
expect_decided 3 '  no: risky (1 of 1,024 branches can be finished)' --batch batch
