# Notes

## Rules that must always hold
1. An example assignment gives every step of its branch to a qualified person, and keeps every
   same-person and different-person restriction on that branch.
2. A branch is called impossible only if there's really no way to staff it.
3. Someone is called indispensable only when the search without them finishes and finds nothing.
4. Steps on exclusive branches never constrain each other.
5. A warning about early signatures is real: they're permitted, and the batch can't be finished
   after them.
6. An all-clear can be trusted: every branch can be staffed without any one person, and with everyone
   present, no run of permitted signatures leaves a batch stuck. A search that gives up is reported
   as undecided, and never as safe or impossible. This covers the branches that `--only` leaves out.
7. A line is read whole, skipped whole as a comment, or refused. No part of a rule or of a person's
   qualifications is ever dropped.
8. No branch of a report names the same choice twice, and no procedure is refused for a name that
   only exclusive choices share.
9. A safe batch never gets stuck, whichever options are taken, so long as each signer is one who was
   called safe and nobody else goes away.
10. A batch is called stuck only if it can't be finished, and risky only if it's neither safe nor
    stuck.
11. A batch whose signatures break a rule is never called safe or complete.
12. With `--only`, every branch that takes the options asked for is shown, and no other.
13. A branch that's shown reads exactly as it does in the full report, with the same number.
14. No batch file that's passed is ignored.
15. Changing only the case of a name, by English or Turkish rules, never changes a verdict.
16. A signature counts only for the person whose name it gives.

## Other rules
- Steps are signed in the order they're listed.
- The report staffs each branch by itself, so two examples may give a step before a choice to
  different people. A signer who suits only some options is warned about on the others.
- A signature is permitted if the signer is qualified, and breaks no restriction with a step that's
  already signed. Nobody is expected to look ahead.
- The report tries absences and early signatures apart, and only on branches that can be staffed. An
  absence is of one person, for a whole batch. Early signatures assume that everyone is present.
- `same A: B, C` doesn't tie B to C on a branch without A. `same A, B, C` does.
- A combination of signatures is an example. One is given for each step that can be blocked, so
  ruling it out may reveal another. Unless effort runs out, it takes all of its signatures to block
  that step, though fewer may block a later one.
- When effort runs out, an explanation may have a step or a signature to spare, without saying so.
  It's still true.
- A signature counts as permitted if some run of permitted signatures allows it, even a run that's
  already doomed. So one unsuitable person may be listed for several steps that share a signer.
- Names that differ only in case, the width of a space, invisible characters or how an accent was
  typed are the same name. Two steps can't share a name, even in different options.
- A roster can't list two names with the same letters, accents and digits, such as `De Luca` and
  `DeLuca`. So if `Li Na` and `Lina` are two people, one of them needs an initial.
- Names that differ by an accent or by alphabet are two people. So someone who is listed as both `Zoe`
  and `Zoë` isn't caught.
- Lines end with LF or CR LF. Any other line break in the middle of a line, even in a comment, is
  refused, since an editor may show what follows it as a rule.
- `none` beside a person's other qualifications adds nothing, and takes nothing away. Beside a step's,
  it's refused.
- A qualification that nobody holds isn't an input error. It makes its step's branches impossible.
- A restriction between exclusive steps is accepted, and has no effect.
- A restriction that's written inside an option is refused if it relates two steps that are both
  outside that option.
- A procedure needs at least one step, and a choice at least two options. A roster may be empty.
- Someone may be listed as away more than once.
- Of several mistakes in a batch file, one that's wrong by itself, such as an unknown name, is reported
  before one that only doesn't fit the other lines.
- Only a restriction between two signed steps is broken. Signatures that no later signer could agree
  with leave the batch stuck.
- A signature that completes a batch is called safe.
- A signer or an option is `undecided` if its count of branches is unknown, even if it's known to be
  risky. Counts are written as in the report's summary, such as `4,096`.
- An open branch gets a line that says `undecided` if it isn't known whether it can be finished, or at
  which step it stops.
- `--effort` may be repeated, and the last one counts.
- `--only` may repeat an option. Two options of one choice are refused, since no branch takes both.
- Where exclusive choices share a name, `--only` accepts an option that any one of them has.
