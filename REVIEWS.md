# Reviews

## 2027-01-08, of 34cad54
One bug was found. No branch, signer or batch was given a wrong verdict, for the files as they're read.

### What was tried
- 35,000 small drawn procedures against a separate brute-force model: the report, `--only` and
  `--batch`, and exit codes at an `--effort` of 0 to 12. There was no difference, and no panic.
- 100,000 drawn departments of up to 15 people, some 40 steps and six choices, for a report or advice.
  None panicked or took over 5 s. Thirteen left something undecided.
- Common shapes of sign-off, and up to 24 choices in a row.
- Odd names and values of `--only`, headings, joined files, a person listed twice, a file cut short,
  files swapped, a link, pipes, a full disk, and a report fed back in as a batch.

### Bug: a small, safe procedure gets no all-clear, even after minutes
The roster is five people, `P1: x` to `P5: x`. The procedure is:

```
step author: x
step approve: x
step w1: x
step w2: x
step w3: x
step w4: x
step w5: x
step w6: x
step review: x
step release: x
different author, approve
different author: w1, w2, w3, w4, w5, w6
different approve: w1, w2, w3, w4, w5, w6
different release: review, w1, w2, w3, w4, w5, w6
```

**The right answer** is "All clear." and exit code 0. The author and the approver are two people who
do none of the work, and only one of them can review, so the other can always release. Three people
are enough, so nobody is indispensable. README.md said that a safe procedure gets its all-clear, and
that this is tested on departments of up to 15 people with sign-offs before and after the work.

**The program** says `The search for signatures that block "release" gave up.`, exits with 4, and
suggests a higher `--effort`. It does the same for each size below, and that advice soon stops helping:

| People | Work steps | With `--effort 1000000000000` |
|-|-|-|
| 5 | 6 | All clear, in 0.04 s |
| 7 | 8 | All clear, in 6 s |
| 8 | 8 | All clear, in 21 s |
| 8 | 10 | No answer when stopped at 100 s |
| 10 | 12 | No answer when stopped at 400 s |

With `review` taken out of the last line, the largest is all clear at once, at the usual effort.

### For the owner to decide
Each of these was seen, and could hurt a user, but is documented or may be deliberate.

1. **A heading in a roster is a person.** Take `step weigh: operator`, `step witness: anyone` and
   `different weigh, witness`. Two operators are both indispensable (exit 3). Put `Day shift:` above
   them, and "Day shift" is the witness, and it's "All clear." Likewise `// Cy: operator` is an
   operator, who can earn an all-clear without appearing in the report. Should a person with no
   qualification have to be spelled out, as `anyone` is?
2. **A second `--batch` silently replaces the first.** If b has Ana both weigh and verify,
   `--batch b` says that it breaks the procedure. If b2 has only `away Cy`, then `--batch b --batch b2`
   says "The batch is safe." and exits with 0. A repeated `--only` does add up. Should this be refused?
3. **One person under two spellings can verify their own work.** With `Zoe` and `Zoë` on the roster,
   `signed weigh: Zoe` and `signed verify: Zoë` make a complete batch.
4. **A batch file can credit the wrong person.** `signed verify: Li Na` counts as Lina's signature,
   though Li Na isn't on the roster. `signed verify: N/A` counts as that of someone with the initials
   `NA`. Both gave "The batch is complete."
5. **An all-clear doesn't cover someone who leaves part way.** Take `step a: x`, `step b: y` and
   `different a, b`, where Ana and Ben have both and Cy has x. It's all clear, but stuck if Ana signs a
   and Ben goes away. The report itself doesn't mention this limit.
6. **`same` doesn't reach across a skipped step.** If step a is optional, `same a: b, d` lets two people
   sign b and d on the branch without it, with no warning. So do two `same` lines that meet at a.
7. **Many choices are slow, even to see one branch.** With 15 people, 40 steps and 20 yes-or-no
   deviations in a row, `--only` took 60 s to finish a report of one clear branch. Advice on an empty
   batch took 130 s and 1 GB. With 16 deviations they took 2 s and 6 s.
8. **Advice on a tight department is occasionally undecided:** in part or whole, for 5 of the 81,000
   that were drawn. One, cut down to nine people and two overlapping lists of nine `different` steps,
   had every signer undecided. A higher `--effort` found it safe in 0.6 s.

The question at the top of NOTES.md, about an all-clear under `--only`, is also still open.
