# Enough people to sign

Checks an approval procedure against a roster, before the procedure is adopted. For each branch it
gives an example assignment or says why there's none. It also reports the people whose absence would
stop work, and the permitted early signatures that would leave nobody eligible later.

    stet build
    tmp/main examples/tablets.procedure examples/day-shift.roster

## An example
The procedure:

```
# Making and releasing one batch of tablets.
step weigh: operator
step verify weighing: checker
step compress: operator
step assay: analyst

choice assay result
  option passes
  option fails
    step investigate: investigator
    step retest: analyst
    different assay: investigate, retest
end

step close record: operator, checker
step release: QP

different weigh, verify weighing
same compress, close record
different release: verify weighing, close record
```

The roster:

```
Ana: operator, checker
Ben: operator
Chloe: operator, checker, QP
Dev: analyst, investigator
Elif: checker, QP
```

The report:

```
Branch 1 (assay result = passes): can be staffed
  For example:
    weigh            Ana
    verify weighing  Elif
    compress         Ana
    assay            Dev
    close record     Ana
    release          Chloe
  Absences that would stop work:
    Without Dev, nobody is qualified for "assay".
  Early signatures that would leave a batch stuck:
    If Ben signs "compress", nobody is left for "close record".
  Combinations that would leave a batch stuck, for example:
    If Elif signs "verify weighing" and Chloe signs "compress", nobody is left for "release".

Branch 2 (assay result = fails): IMPOSSIBLE
  No assignment can satisfy:
    line 5: step assay: analyst (qualified: Dev)
    line 10: step investigate: investigator (qualified: Dev)
    line 12: different assay: investigate, retest

Summary: 1 of 2 branches can be staffed, 1 impossible
  Indispensable:
    Dev  on 1 branch
  Risky signers, on at least one branch:
    compress  Ben
  Risky combinations of signatures on 1 branch.
This roster can't staff the procedure.
```

## Writing the files
Both are UTF-8 text. Indentation is ignored, and keywords are in lower case. A name may have spaces,
but no comma, colon or `#`, and its case doesn't matter.

A comment is a whole line that begins with `#`. It may be indented, and may hold another `#`. Any
other line with a `#` is refused, so write `line B` for `line # B`. So is a line that begins with `#`
and a digit, such as `#12: operator`.

A roster has one line for each person, `NAME: QUALIFICATION, ...`. A procedure has these lines:

| Line | Meaning |
|-|-|
| `step NAME: QUALIFICATION, ...` | One signature, by someone with **all** of these qualifications. Write `anyone` if it needs none. Steps are signed in the order they're listed. |
| `same A, B, ...` | One person signs all of these steps. |
| `different A, B, ...` | No two of these steps have the same signer. |
| `different A: B, C, ...` | A's signer signs none of the others, which may share one. |
| `same A: B, C, ...` | A's signer signs all of the others. On a branch without A, they needn't share one. |
| `choice NAME`, `option NAME`, `end` | A batch takes exactly one of a choice's options. An option may be empty, or hold more choices. |

A branch is one route through the choices, and a restriction holds between those of its steps that
are on the branch. Every branch is checked and printed, so each further choice in a row at least
doubles the time and the report.

Two choices may share a name only if they're under different options of one choice, at any depth.
Otherwise they can be on one branch, and the procedure is refused: rename one, or merge them.

## Exit codes
| Code | Meaning |
|-|-|
| 0 | All clear. |
| 1 | A branch is impossible. |
| 2 | An argument or a file is wrong, or the report couldn't be written. |
| 3 | No branch was found impossible, but an absence or early signatures would leave a batch stuck. |
| 4 | No problem was found, but a search gave up. |

A search gives up after 10,000 guesses, or as many as `--effort N` says, and the report lists what
was left undecided. Most searches need no guesses at all.

## Limits
- Steps are taken to be signed in the order they're listed. If some can really be signed in another
  order, that may have dead ends which aren't reported.
- Each branch is staffed by itself. A step before a choice may go to different people on different
  branches, and there may be no one signer who suits every option.
- A signature counts as permitted if the signer is qualified, and breaks no restriction with a step
  that's already signed. Nobody is expected to look ahead.
- Absences and early signatures are tried apart, and an absence lasts for a whole batch. So after an
  all-clear, a batch can still get stuck if one person signs early while another is away, or if
  someone leaves part way through.
- `same A: B, C` doesn't tie B to C on a branch without A. For that, write `same A, B, C`.
- Names that differ by an accent or by alphabet are two people. Someone who is listed as both `Zoe`
  and `Zoë` isn't caught, and could be given their own work to verify.

## What's proved, and what's tested
The proofs hold for any procedure, roster and effort. src/staffing.stet defines a valid assignment and
a permitted signature, src/routes.stet a route, and src/safety.stet an all-clear.

**Proved** of splitting either file into lines (src/input.stet):
- Unless the file is refused, each line that isn't blank or a comment is passed on whole, apart from
  its spacing, and none of those has a `#`.

The other proofs say nothing of whether those lines were understood as they were meant.

**Proved** of the whole command (src/main.stet):
- Apart from asking for help, exit code 0 is an all-clear. Every route through the choices can be
  staffed, and still can without any one person. With everyone present, however a batch's first steps
  were signed within the rules, somebody may sign the next.
- A finished report ends with "All clear." just when the exit code is 0. If a write fails, the exit
  code isn't 0.
- Exit code 1 means that some branch has no valid assignment.
- No branch that's reported has two choices whose names were read as the same.

**Proved** of the branches (src/branches.stet):
- Every route is a branch, once, and a branch has all of its route's steps, in order, and no others.
- No branch has steps from two options of one choice, and a restriction counts only where both of its
  steps are on the branch. So exclusive steps never constrain each other.

**Proved** of each branch's verdict (`judge` in src/verdict.stet), before it's put into words:
- A branch is called impossible only if it has no valid assignment, and the steps that are blamed
  have none by themselves.
- Someone is called indispensable only if the branch has no valid assignment without them. It has
  one without anybody else, unless their absence is listed as undecided.
- Each warning about early signatures is real. With them a batch can reach the step that's named
  without breaking a rule, and it can't get past it.
- Every permitted signature that by itself keeps a batch from being finished is listed, as a warning
  or as undecided.
- If a batch that avoids those can still get stuck at a step, then a combination that blocks that
  step is listed, or the step is listed as undecided.

**Checked on every call,** by a test that's itself proved: an example assignment meets all the
qualifications and restrictions on its branch. The program would stop rather than print one that
didn't.

**Only tested:**
- The rest of reading the files: that each step, qualification, choice and restriction is read as it
  was written, that a file with no mistake is accepted, and that someone who is listed under two
  spellings is refused.
- Which spellings are one name, that exclusive choices may share a name, and the lines that a refusal
  points to.
- That each verdict is printed, the report's words and summary, and exit codes 2, 3 and 4.
- That searches finish without giving up or stopping the program, and so that a safe procedure does
  get its all-clear.
- That explanations have no step or signature to spare.

Besides examples, the tests draw small procedures with nested choices, several qualifications for a
step and both forms of restriction. Each goes through the command as text, and its whole report and
exit code are compared with a model that tries every history on every route. They also draw
departments of up to 15 people, with sign-offs before and after the work, where no search may give up.
