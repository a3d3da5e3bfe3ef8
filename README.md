# Enough people to sign

This command checks that a team has enough people to keep its rules on separation of duties. It's for
whoever writes or staffs an approval procedure, such as a drug maker's quality department. There, each
step in making a batch needs a qualified person's signature. Whoever performs a step often may not
verify it, and some steps have to share a signer. Such rules can leave nobody who may sign.

You give it the procedure, and a roster of the people and their qualifications. A procedure may have
choices, such as whether a test passes, and each route through those choices is called a *branch*. For
each branch, the report shows one way to assign the signers, or says why there's none. It also names
the people whose absence would stop work, and the permitted early signatures that would leave nobody
eligible later. So you can mend a procedure before you adopt it.

A supervisor can also ask it who should sign next on [a batch that's under way](#a-batch-thats-under-way).

## Checking a procedure
Run these in the project's folder, to build the program and check the example:

    stet build
    tmp/main examples/tablets.procedure examples/day-shift.roster

The first file is the procedure. Each step lists the qualifications that its signer needs, and the
`same` and `different` lines say which steps must or mustn't share a signer.

```
# Making and releasing one batch of tablets.
step weigh: operator
step verify weighing: checker
step compress: operator
step assay: analyst

choice assay result
  option passes
  option fails
    step investigate: investigator
    step retest: analyst
    different assay: investigate, retest
end

step close record: operator, checker
step release: QP

different weigh, verify weighing
same compress, close record
different release: verify weighing, close record
```

The second file is the roster:

```
Ana: operator, checker
Ben: operator
Chloe: operator, checker, QP
Dev: analyst, investigator
Elif: checker, QP
```

The command prints this report, and exits with code 1:

```
Branch 1 (assay result = passes): can be staffed
  For example:
    weigh            Ana
    verify weighing  Elif
    compress         Ana
    assay            Dev
    close record     Ana
    release          Chloe
  Absences that would stop work:
    Without Dev, nobody is qualified for "assay".
  Early signatures that would leave a batch stuck:
    If Ben signs "compress", nobody is left for "close record".
  Combinations that would leave a batch stuck, for example:
    If Elif signs "verify weighing" and Chloe signs "compress", nobody is left for "release".

Branch 2 (assay result = fails): IMPOSSIBLE
  No assignment can satisfy:
    line 5: step assay: analyst (qualified: Dev)
    line 10: step investigate: investigator (qualified: Dev)
    line 12: different assay: investigate, retest

Summary: 1 of 2 branches can be staffed, 1 impossible
  Indispensable:
    Dev  on 1 branch
  Risky signers, on at least one branch:
    compress  Ben
  Risky combinations of signatures on 1 branch.
This roster can't staff the procedure.
```

Dev is the only analyst, and may not investigate their own assay, so a batch that fails it could never
be finished. If there's nothing to report on any branch, the last line is "All clear." and the exit code
is 0. Read the [limits](#limits) before you rely on that.

## Writing the files
The files are UTF-8 text. Indentation is ignored, and keywords are in lower case. A name may have
spaces, but no comma, colon or `#`, and its case doesn't matter, by English or Turkish rules.

A comment is a whole line that begins with `#`. It may be indented, and may hold another `#`. Any
other line with a `#` is refused, so write `line B` for `line # B`. So is a line that begins with `#`
and a digit, such as `#12: operator`.

A control character is refused outside a comment, though a tab is just a space. That includes a
left-to-right or right-to-left mark, which can't be seen, and may come along with a pasted name. If a
line that looks right is refused for one, type it again.

A roster has one line for each person, `NAME: QUALIFICATION, ...`, or `NAME: none` for someone with no
qualification. A line with nothing after its colon is refused, and so is a person's name whose first
visible character isn't a letter or a digit, in any alphabet. To write a heading, or to cross someone
off, begin the line with `#`.

A procedure has these lines:

| Line | Meaning |
|-|-|
| `step NAME: QUALIFICATION, ...` | One signature, by someone with **all** of these qualifications. Write `anyone` if anyone may sign it, since `none` is refused. Steps are signed in the order they're listed. |
| `same A, B, ...` | One person signs all of these steps. |
| `different A, B, ...` | No two of these steps have the same signer. |
| `different A: B, C, ...` | A's signer signs none of the others, which may share one. |
| `same A: B, C, ...` | A's signer signs all of the others. On a branch without A, they needn't share one. |
| `choice NAME`, `option NAME`, `end` | A batch takes exactly one of a choice's options. An option may be empty, or hold more choices. |

A restriction holds between those of its steps that are on the branch. The full report checks and
prints every branch, so each further choice in a row at least doubles its time and its length.

Two choices may share a name only if they're under different options of one choice, at any depth.
Otherwise they can be on one branch, and the procedure is refused: rename one, or merge them.

## One option at a time
`--only "CHOICE: OPTION"` cuts the report down to the branches that take that option:

    tmp/main examples/tablets.procedure examples/day-shift.roster --only "assay result: fails"

```
Branch 2 (assay result = fails): IMPOSSIBLE
  No assignment can satisfy:
    line 5: step assay: analyst (qualified: Dev)
    line 10: step investigate: investigator (qualified: Dev)
    line 12: different assay: investigate, retest

Summary: 0 of 1 branch can be staffed, 1 impossible
This roster can't staff the procedure.
```

Names are matched as in the files. A branch that never reaches the choice isn't shown, and where
choices share the name, a branch may take the option at any of them. Give `--only` several times, in
any order, for the branches that take all of those options.

Each branch reads as it does in the full report, and keeps its number. The summary counts only those
that are shown, and the last line and the exit code follow from it, with one exception. **"All clear."
always means the whole procedure.** So if the branches shown are clear, the others are checked too. If
one of those isn't clear, the exit code is 4, and the last line is:

```
No problem is shown, but that isn't an all-clear. Run without --only to see why.
```

A value that isn't `CHOICE: OPTION` is refused, and so are an unknown name, and options that no branch
takes together. So is `--only` with `--batch`, where `took` does this job.

## A batch that's under way
With `--batch FILE`, the command prints advice on who should sign next, in place of the report:

    tmp/main examples/tablets.procedure examples/day-shift.roster --batch examples/0417.batch

The batch file says what has happened so far:

```
# Batch 0417
signed weigh: Ben
away Elif
```

The command prints this advice:

```
Next: step verify weighing
  Ana: risky (1 of 2 branches can be finished)
  Chloe: stuck
If assay result = fails, nobody is left for "investigate".
The batch is risky.
```

Chloe may verify the weighing, but with Elif away nobody could then release the batch. So Ana should
sign. The batch can then be finished if the assay passes.

A batch file follows the other files' rules for comments and names. It may be empty, and its lines
come in any order:

| Line | Meaning |
|-|-|
| `signed STEP: PERSON` | Every earlier step and choice on its route has to be given too. |
| `took CHOICE: OPTION` | This may be given before the choice is reached. Where choices share a name, it means the one inside the options taken. |
| `away PERSON, ...` | They sign nothing more, but their signatures stand. |

A person's name is matched to the roster as a step's is to the procedure. Punctuation and the breaks
between words count, so `Ben?` isn't `Ben`, and `DeLuca` isn't `De Luca`.

An unknown name is refused. So is a step or a choice that's given twice, or that's inside an option
which isn't given as taken. A batch is one file, so a second `--batch` is refused, even of that file.

If a signer lacks a qualification, or two signatures break a restriction, those lines of the
procedure are listed and there's no advice. If nothing is left to sign or choose, the batch is
complete. Otherwise the advice has three parts:
1. What the batch would be after each signature that's permitted next, or after each option if a
   choice is next.
2. The first step that nobody is left for, on each open branch that already can't be finished. The
   open branches are those that agree with the options taken.
3. What the batch is now.

| A batch is | If those who are present |
|-|-|
| safe | can finish it whichever options follow, though they learn each only when its choice is reached |
| stuck | can finish no open branch |
| risky | can finish some open branch, but can't be sure of finishing |

### How 2 of 2 can be risky
The count tries each branch by itself, as if its options were known from the start. Take this
procedure, where Ana is the only one with `aseptic` and Ben the only one with `press`:

```
step clear line: operator
step weigh: operator
choice product
  option sterile
    step fill: aseptic
  option oral
    step compress: press
end
same weigh: fill, compress
different clear line, weigh
```

If Cy clears the line, a sterile batch can be finished, with Ana weighing, and so can an oral one,
with Ben weighing. But someone has to weigh before the product is chosen, and neither suits both. So
the advice is `Cy: risky (2 of 2 branches can be finished)`. If the product is already known, add
`took product: oral`, and Cy is safe.

## Exit codes
| Code | The report | With `--batch` |
|-|-|-|
| 0 | All clear. | The batch is safe, or complete. |
| 1 | A branch that's shown is impossible. | It's stuck. |
| 2 | An argument or a file is wrong, or the output couldn't be written. | The same. |
| 3 | No branch that's shown was found impossible, but an absence or early signatures would leave a batch stuck. | It's risky. |
| 4 | No problem is shown, but a search gave up, or `--only` left out a branch that isn't clear. | It's undecided. |
| 5 | | It breaks the procedure. |

A search gives up after 10,000 guesses, or as many as `--effort N` says. The report lists what was
left undecided, and advice says `undecided` in its place. Most searches need no guesses at all.

## Limits
These limits qualify an all-clear:
- A misspelled qualification in a roster, such as `operater`, is just another qualification. It can
  hide a risky signer behind an all-clear.
- Names that differ by an accent or by alphabet are two people. Someone who is listed as both `Zoe`
  and `Zoë` isn't caught, and could be given their own work to verify.
- A roster line such as `Shift: day` is a person, who can sign any step that's open to `anyone`.
- Steps are taken to be signed in the order they're listed. If some can really be signed in another
  order, that may have dead ends which aren't reported.
- `same A: B, C` doesn't tie B to C on a branch without A. For that, write `same A, B, C`.
- The report tries absences and early signatures apart, and an absence is of one person, for a whole
  batch. So after an all-clear, a batch can still get stuck if one person signs early while another is
  away, or if someone leaves part way through. `--batch` covers those, for one batch.
- The report staffs each branch by itself. A step before a choice may go to different people on
  different branches, and there may be no one signer who suits every option. So after an all-clear,
  one absence that's known from the start can leave no safe signer for a step before a choice.

These are its other limits:
- Even a small impossible procedure may be left undecided, and so may a small one that deserves an
  all-clear. A higher `--effort` can take minutes.
- When effort runs out, an explanation may have a step or a signature to spare, without saying so.
  It's still true, and a higher `--effort` may shorten it.
- A signature counts as permitted if the signer is qualified, and breaks no restriction with a step
  that's already signed. Nobody is expected to look ahead.
- `I`, `i`, `İ` and `ı` count as one letter in every name, so `kır` and `kir` are one name.
- Advice tries every open branch for every signer, and keeps those branches in memory. With 15 people
  and 40 steps, six choices of two or three options usually take well under a second.
- `--only` still counts through every branch, to number them, at some four million a second. When the
  branches shown are clear, it can take as long as the full report.

## What's proved, and what's only tested
The proofs hold for any procedure, roster and effort. They're about the files as the program understood
them, which may not be what their writer meant. They say that an answer is true, but not that there will
be one, since any search may give up. Unless it says otherwise below, they cover what the program finds,
and putting that into words is only tested.

### "All clear."
It's proved that a report's exit code 0 is an all-clear, with or without `--only`. Every branch can then
be staffed, and still can without any one person. With everyone present, however a batch's first steps
were signed within the rules, somebody may sign the next. A finished report ends with "All clear." just
when the exit code is 0, and the code isn't 0 if a write fails.

### "Can be staffed" and "IMPOSSIBLE"
It's proved that a branch is called impossible only if it has no valid assignment, and that the steps
which are blamed have none by themselves. A report's exit code 1 means that there's such a branch.

An example is checked on every call, by a test that's itself proved. The program would stop rather than
print one that broke a qualification or a restriction on its branch.

It's also proved that every route is a branch, once, with just that route's steps in order. Steps on
exclusive branches never constrain each other, and no branch has two choices whose names were read as
the same. A finished report shows just the branches that take the options given to `--only`, each as it
reads in the full report, and with the same number.

### Warnings about absences and early signatures
These are only looked for on a branch that can be staffed. There, it's proved that:
- Someone is called indispensable only if the branch has no valid assignment without them. Everyone who
  is indispensable is listed, as that or as undecided.
- Each warning about early signatures is real. With them a batch can reach the step that's named
  without breaking a rule, and it can't get past it.
- Every permitted signature that by itself keeps a batch from being finished is listed, as a warning
  or as undecided.
- If a batch with no such signature can still get stuck at a step, then one combination that blocks
  that step is listed, or the step is listed as undecided. There may be other combinations, so avoiding
  all that's listed doesn't make a batch safe.

### Advice on a batch
With `--batch`, it's proved that:
- Exit code 0 means that the batch is safe or complete, 1 that it's stuck, and 3 that it's risky.
- Exit code 5 means that a signature breaks a rule. Such a batch always gets 5, or 2 for an error.
- Everyone who is present and permitted to sign the next step is listed, and nobody else. So is each
  option of the next choice. What's said of each is true, with its count, or else is undecided.
- Each step that's named as a dead end is the first that its branch can't get past. An open branch
  with no dead end, not even an undecided one, can be finished.
- A safe batch stays safe whichever option is taken, and its next step has a signer who leaves it safe.
  That signer is called safe, or else undecided. So a batch that's only signed by those who are called
  safe never gets stuck, if nobody else goes away.

Before a batch is called safe, or a branch is counted as one that can be finished, the signers that were
found are checked on every call, as an example is.

### What's only tested
Every answer depends on reading the files, and just one part of that is proved. Unless a file is
refused, each line that isn't blank or a comment is passed on whole, apart from its spacing, and has no
`#`. Only tests check that:
- Those lines and the values of `--only` are read as they were written, including which choices come
  before which steps, and that exclusive choices may share a name.
- A file with no mistake is accepted, and a mistake is refused at the right line. That includes a
  heading, a crossed-off name or someone who is listed twice in a roster. A wrong `--only` or a second
  `--batch` is refused too.
- The right spellings count as one name, case never matters, and a signature goes to the right person.
- The report has the right words, order and summary, and its exit codes 2, 3 and 4 are right.
- The advice has the right words, order and last line, it lists the right broken lines and options, and
  what it calls next is the first thing that's left.
- Searches never crash the program and seldom give up, and explanations have no step or signature to
  spare unless effort runs out.

Besides examples, the tests draw thousands of small procedures and batches at random. They compare each
whole report, with or without `--only`, and each piece of advice with a slow model that tries every
signature and every option. They also draw departments of up to 15 people, with sign-offs, panels and
reviews, where no search may give up.

To check all of this, run `stet prove --thorough` and then `stet test --thorough --scripts`. The proofs'
terms are defined in src/staffing.stet (a valid assignment and a permitted signature), src/routes.stet
(a route), src/safety.stet (an all-clear) and src/prospects.stet (a safe, stuck or broken batch). The
tests of the whole command are in src/command/.
