#!/bin/sh
# Runs the built program on procedures that are far larger or tighter than a department's. None may
# leave a search undecided.
set -eu
. "$(dirname "$0")/helpers.sh"

# Forty steps that all need different signers take exactly forty people.
{
  seq 40 | sed 's/.*/step s&: anyone/'
  echo "different $(seq -f 's%g' -s ', ' 40)"
} > procedure
seq -f 'p%g: none' 40 > roster
expect_decided 3 '1 of 1 branch can be staffed'
expect_count 40 'Without p'
seq -f 'p%g: none' 39 > roster
expect_decided 1 'IMPOSSIBLE'

# A thousand steps and 500 people, of whom eight can release a batch that they didn't work on.
{
  for i in $(seq 500); do
    printf 'step do %s: operator\nstep verify %s: operator\n' "$i" "$i"
    printf 'different do %s, verify %s, release\n' "$i" "$i"
  done
  echo 'step release: QP'
} > procedure
{ seq -f 'p%g: operator' 492; seq -f 'q%g: operator, QP' 8; } > roster
expect_decided 3 'and q8 signs "verify 4", nobody is left for "release".'

# Two sign-offs and one review always leave someone to release, however much work there is.
for work in $(seq 30) 1000; do
  names=$(seq -f 'w%g' -s ', ' "$work")
  {
    printf 'step %s: x\n' author approve $(seq -f 'w%g' "$work") review release
    printf "different %s $names\n" 'author: approve,' 'approve:' 'release: review,'
  } > procedure
  for people in $(seq 4 15) 500; do
    seq -f 'p%g: x' "$people" > roster
    expect_decided 0 'All clear.'
  done
done

# Twelve choices in a row make 4,096 branches.
for i in $(seq 12); do
  printf 'step do %s: operator\nchoice deviation %s\noption no\noption yes\n' "$i" "$i"
  printf 'step investigate %s: operator\ndifferent do %s, investigate %s\nend\n' "$i" "$i" "$i"
done > procedure
seq -f 'p%g: operator' 50 > roster
expect_decided 0 'Summary: 4,096 of 4,096 branches can be staffed'
expect_count 4096 'Branch '
expect_decided 0 'Summary: 1,024 of 1,024 branches' \
  --only 'deviation 12: yes' --only 'deviation 1: yes'
expect_count 1024 'Branch '
expect_count 1 'Branch 4096 '

# A thousand products each have a choice of the same name.
{
  printf 'step weigh: operator\nchoice product\n'
  printf 'option %s\nchoice result\noption passes\noption fails\nend\n' $(seq 1000)
  echo end
} > procedure
expect_decided 0 'Summary: 2,000 of 2,000 branches can be staffed'
expect_decided 0 'Branch 2000 (product = 1000, result = fails)' --only 'result: fails'
expect_count 1000 'result = fails'
expect_count 0 'result = passes'

# Twenty choices in a row make a million branches, of which only the last is asked for.
{
  echo 'step release: QP'
  printf 'choice d%s\noption no\noption yes\nend\n' $(seq 20)
} > procedure
expect_decided 1 'Branch 1048576 ' $(seq -f '--only=d%g:yes' 20)
expect_count 1 'Branch '
