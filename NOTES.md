# Notes

## Rules that must always hold
1. An example assignment gives every step of its branch to a qualified person, and keeps every
   same-person and different-person restriction on that branch.
2. A branch is called impossible only if there's really no way to staff it.
3. Someone is called indispensable only when the search without them finishes and finds nothing.
4. Steps on exclusive branches never constrain each other.
5. A warning about early signatures is real: they're permitted, and the batch can't be finished
   after them.
6. An all-clear can be trusted: every branch can be staffed without any one person, and with everyone
   present, no run of permitted signatures leaves a batch stuck. A search that gives up is reported
   as undecided, and never as safe or impossible. This covers the branches that `--only` leaves out.
7. A line is read whole, skipped whole as a comment, or refused. No part of a rule or of a person's
   qualifications is ever dropped, and no batch file that's passed is ignored.
8. No branch of a report names the same choice twice, and no procedure is refused for a name that
   only exclusive choices share.
9. A safe batch never gets stuck, whichever options are taken, so long as each signer is one who was
   called safe and nobody else goes away.
10. A batch is called stuck only if it can't be finished, and risky only if it's neither safe nor
    stuck.
11. A batch whose signatures break a rule is never called safe or complete.
12. With `--only`, every branch that takes the options asked for is shown, and no other. Each reads
    exactly as it does in the full report, with the same number.
13. Changing only the case of a name, by English or Turkish rules, never changes a verdict.
14. A signature counts only for the person whose name it gives.

## Other rules
### The files and the arguments
- Lines end with LF or CR LF, and a file may begin with a byte-order mark. Any other line break in the
  middle of a line, even in a comment, is refused, since an editor may show what follows it as a rule.
- Names that differ only in the width of a space, invisible characters that aren't refused, or how an
  accent was typed are the same name.
- Two steps can't share a name, even in different options.
- A roster can't list two names with the same letters, accents and digits, such as `De Luca` and
  `DeLuca`. So if `Li Na` and `Lina` are two people, one of them needs an initial.
- `none` beside a person's other qualifications adds nothing, and takes nothing away. Beside a step's,
  it's refused.
- A qualification that nobody holds isn't an input error. It makes its step's branches impossible.
- A restriction between exclusive steps is accepted. One that's written inside an option is refused if
  it relates two steps that are both outside that option.
- A procedure needs at least one step, and a choice at least two options. A roster may be empty.
- Someone may be listed as away more than once, and `--only` may repeat an option. `--effort` may be
  repeated too, and the last one counts.
- Where exclusive choices share a name, `--only` accepts an option that any one of them has.
- Of several mistakes in a batch file, one that's wrong by itself, such as an unknown name, is reported
  before one that only doesn't fit the other lines.

### The report
- A signer who suits only some options of a later choice is warned about on the others.
- It takes all of a combination's signatures to block the step that it names, unless effort runs out,
  though fewer may block a later step.
- A signature counts as permitted if some run of permitted signatures allows it, even a run that's
  already doomed. So one unsuitable person may be listed for several steps that share a signer.

### The advice
- Only a restriction between two signed steps is broken. Signatures that no later signer could agree
  with leave the batch stuck.
- A signature that completes a batch is called safe.
- A signer or an option is `undecided` if its count of branches is unknown, even if it's known to be
  risky. An open branch gets a line that says `undecided` if it isn't known whether it can be finished,
  or at which step it stops.
- Counts are written as in the report's summary, such as `4,096`.
