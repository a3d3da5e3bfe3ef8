# Reviews

## 2027-01-08, of 34cad54
One bug was found. No branch, signer or batch was given a wrong verdict, for the files as they're read.

### What was tried
- 35,000 small drawn procedures against a separate brute-force model: the report, `--only` and
  `--batch`, and exit codes at an `--effort` of 0 to 12. There was no difference, and no panic.
- 100,000 drawn departments of up to 15 people, some 40 steps and six choices, for a report or advice.
  None panicked or took over 5 s. Thirteen left something undecided.
- Common shapes of sign-off, and up to 24 choices in a row.
- Odd names and values of `--only`, headings, joined files, a person listed twice, a file cut short,
  files swapped, a link, pipes, a full disk, and a report fed back in as a batch.

### Bug: a small, safe procedure gets no all-clear, even after minutes
The roster is five people, `P1: x` to `P5: x`. The procedure is:

```
step author: x
step approve: x
step w1: x
step w2: x
step w3: x
step w4: x
step w5: x
step w6: x
step review: x
step release: x
different author, approve
different author: w1, w2, w3, w4, w5, w6
different approve: w1, w2, w3, w4, w5, w6
different release: review, w1, w2, w3, w4, w5, w6
```

**The right answer** is "All clear." and exit code 0. The author and the approver are two people who
do none of the work, and only one of them can review, so the other can always release. Three people
are enough, so nobody is indispensable. README.md said that a safe procedure gets its all-clear, and
that this is tested on departments of up to 15 people with sign-offs before and after the work.

**The program** says `The search for signatures that block "release" gave up.`, exits with 4, and
suggests a higher `--effort`. It does the same for each size below, and that advice soon stops helping:

| People | Work steps | With `--effort 1000000000000` |
|-|-|-|
| 5 | 6 | All clear, in 0.04 s |
| 7 | 8 | All clear, in 6 s |
| 8 | 8 | All clear, in 21 s |
| 8 | 10 | No answer when stopped at 100 s |
| 10 | 12 | No answer when stopped at 400 s |

With `review` taken out of the last line, the largest is all clear at once, at the usual effort.

### For the owner to decide
Each of these was seen, and could hurt a user, but is documented or may be deliberate.

1. **A heading in a roster is a person.** Take `step weigh: operator`, `step witness: anyone` and
   `different weigh, witness`. Two operators are both indispensable (exit 3). Put `Day shift:` above
   them, and "Day shift" is the witness, and it's "All clear." Likewise `// Cy: operator` is an
   operator, who can earn an all-clear without appearing in the report. Should a person with no
   qualification have to be spelled out, as `anyone` is?
2. **A second `--batch` silently replaces the first.** If b has Ana both weigh and verify,
   `--batch b` says that it breaks the procedure. If b2 has only `away Cy`, then `--batch b --batch b2`
   says "The batch is safe." and exits with 0. A repeated `--only` does add up. Should this be refused?
3. **One person under two spellings can verify their own work.** With `Zoe` and `Zoë` on the roster,
   `signed weigh: Zoe` and `signed verify: Zoë` make a complete batch.
4. **A batch file can credit the wrong person.** `signed verify: Li Na` counts as Lina's signature,
   though Li Na isn't on the roster. `signed verify: N/A` counts as that of someone with the initials
   `NA`. Both gave "The batch is complete."
5. **An all-clear doesn't cover someone who leaves part way.** Take `step a: x`, `step b: y` and
   `different a, b`, where Ana and Ben have both and Cy has x. It's all clear, but stuck if Ana signs a
   and Ben goes away. The report itself doesn't mention this limit.
6. **`same` doesn't reach across a skipped step.** If step a is optional, `same a: b, d` lets two people
   sign b and d on the branch without it, with no warning. So do two `same` lines that meet at a.
7. **Many choices are slow, even to see one branch.** With 15 people, 40 steps and 20 yes-or-no
   deviations in a row, `--only` took 60 s to finish a report of one clear branch. Advice on an empty
   batch took 130 s and 1 GB. With 16 deviations they took 2 s and 6 s.
8. **Advice on a tight department is occasionally undecided:** in part or whole, for 5 of the 81,000
   that were drawn. One, cut down to nine people and two overlapping lists of nine `different` steps,
   had every signer undecided. A higher `--effort` found it safe in 0.6 s.

The question at the top of NOTES.md, about an all-clear under `--only`, is also still open.

## 2027-01-08, of 14c322c
Two small bugs were found. The code is the same as in the review above, whose bug and questions are
still open. This one looked at other languages' text, the explanations, and larger departments.

### What was tried
- 20,000 drawn procedures of 6 to 13 steps, at the usual effort and a low one, against a separate
  solver. Half had 61 or 126 other steps and people in front. Each conflict, its lines, each absence
  and each warning was true. At a low effort, some had a step or a signature to spare.
- 20,000 drawn departments of 4 to 100 people, and 9,400 tight ones of 8 to 24, for a report and for
  advice. None panicked, and the slowest took 50 s. Some 100 of the tight ones left something undecided.
- 47,000 more tight ones, comparing the report at two efforts wherever no search said that it gave up.
- Panels, rotations and up to ten deviations, on rosters with nobody or one or two to spare.
- A hundred products in one file (26 s), 30,000 people (under 1 s), and choices nested 1,000 deep (3 s).
  One `different` line of 100 steps took 1.5 s and of 200 took 24 s. One of 400 was stopped at 100 s.
- Some 1,450 letters in both cases, direction marks, Latin-1, UTF-16, a file of zeros, a closed output,
  and empty, missing or misspelled arguments.

### Bug 1: case matters in Turkish names, and that can earn an all-clear
The procedure, and then the roster:

```
step baskı: imalat
step kapanış: imalat, kontrol
same baskı, kapanış
```

```
Ana: imalat, kontrol
Cem: imalat, kontrol
Ben: İmalat
```

**The right answer** is `If Ben signs "baskı", nobody is left for "kapanış".` and exit code 3, as it is
with `Ben: imalat`. `İmalat` is `imalat` with a capital. README.md says that a name's case doesn't
matter, NOTES.md says so too, and people's names already follow the Turkish rule (`Ali` is `ALİ`).

**The program** says "All clear." and exits with 0. It treats the names of steps and choices likewise:

| Input | Right answer | The program |
|-|-|-|
| The files above, and the batch `signed baskı: Ben` | Stuck, exit 1 | "The batch breaks the procedure.", exit 5 |
| `choice işlem`, and after its end `choice İşlem` | Refused, by rule 8 | Four branches, such as `işlem = a, İşlem = b` |
| `choice işlem`, and `--only "İşlem: steril"` | That branch | `there's no choice "İşlem"` |
| `step tartım: x`, and `different TARTIM, b` | Accepted | `there's no step "TARTIM"` |

### Bug 2: a combination can name a signature that has nothing to do with it
The procedure, and then the roster:

```
step s1: q2
step s2: q1
step s4: q0
step s7: q0
step s9: q0
step s10: q0
step s11: q1
step s15: q2
step s17: q2
step s19: q2
step s26: q1
step s28: q2
step s29: q2
step s32: q3
step s33: q2
step s35: q2
step s36: q1
step s37: q3
different s1, s7, s10, s15, s17, s19, s28, s29, s36
different s1, s2, s4, s7, s9
different s2, s15
different s32: s2, s7, s9, s10, s15, s17, s19, s26, s29, s33, s35, s36, s37
different s11: s1, s2, s10, s17, s19, s26, s28, s32, s33, s35, s37
different s35: s1, s2, s4, s10, s17, s19, s26, s28, s33, s36, s37
```

```
P1: q1, q2, q3
P2: q0, q3
P5: q2, q3
P6: q0, q2, q3
P7: q1, q3
P8: q2, q3
P9: q3
P10: q0, q2, q3
P11: q1, q2, q3
P12: q0, q1
P13: q0
P14: q1, q2
```

**The right answer** has `If P6 signs "s7" and P10 signs "s10", nobody is left for "s29".` Seven people
have q2, and without those two there are five for the six q2 steps of the first `different` line.
NOTES.md says of a combination that "it takes all of its signatures to block that step".

**The program,** at the usual effort, says:

    If P1 signs "s1", P6 signs "s7" and P10 signs "s10", nobody is left for "s29".

Someone who reads that and keeps P1 off s1 gains nothing. The report doesn't say that any search gave
up, though `--effort 300000` prints the right line. The warning is still true, and the exit code right.

It's rare. Of the 47,000, 29 were explained differently at the higher effort, 12 of them in a
combination. The others blamed different steps for an absence or an impossible branch, and one of those
listed nine lines more than it needed.

### For the owner to decide
Each of these was seen, and could hurt a user, but is documented or may be deliberate.

1. **A slip in a roster's qualification can earn an all-clear.** Take `step compress: operator`,
   `step close: operator, checker` and `same compress, close`, where Ana and Cy have both. With
   `Ben: operator`, Ben is a risky signer (exit 3). With `operater`, `operator.` or `operator; packer`,
   it's "All clear." So it is when a qualification has `'` in one file and `’` in the other. Should the
   report mention a qualification that no step asks for, or a person who can sign nothing?
2. **After an all-clear, one absence can leave no safe signer,** even if it's known from the start. Take
   `step weigh: operator`, then a choice of `step fill: aseptic` or `step compress: press`, and
   `different weigh: fill, compress`. With `Ana: operator, aseptic`, `Ben: operator, press` and
   `Cy: aseptic, press`, it's "All clear." But a batch with only `away Cy` is risky whoever weighs,
   since they'd have to know the option first. The report never mentions that Cy matters.
3. **An all-clear depends on the order of the steps, and the report doesn't say so.** Take
   `step make: operator`, two checker steps, and `different make: check 1, check 2`. Ana and Ben have
   both, and Cy is a checker. It's all clear, but exit 3 if the checks are listed first. There's no way
   to say that steps may come in either order, and a batch that was signed out of order is refused.
4. **Avoiding a listed combination isn't enough.** With `different release: weigh, blend`, and only Ana
   and Ben able to release, the report warns of Ana weighing and Ben blending. Swapping them is just as
   stuck. Only the heading's "for example" hints at that.
5. **A small procedure that's impossible can be left undecided.** Six work steps in a row each differ
   from the next, and `same w1, w6`. Five sign-offs differ from each other and from all the work. That
   takes eight people. With seven the branch is UNDECIDED, and with eight so is every absence. A higher
   `--effort` settles the seven at once. With eight sign-offs and ten people it took 26 s, and with nine
   and eleven it was stopped at 150 s. This is a different search from the one in the first review's bug.
6. **A signature that's queried or struck out still counts.** `signed verify: Ben?`, `~~Ben~~` and
   `[Ben]` each gave "The batch is complete." This adds to the first review's item 4.
