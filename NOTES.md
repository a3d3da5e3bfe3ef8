# Notes

## Open questions
- **Are steps signed in the order they're listed?** SPEC.md speaks of "early" and "later" but gives
  no order, so the listed order is used. It only affects the warnings about early signatures. Steps
  that can really be signed in either order may have dead ends that the listed order doesn't.
- **Must a step before a choice have one signer who suits every option?** SPEC.md asks for an
  assignment "on each branch", so each branch is staffed by itself, and two examples may give that
  step to different people. A signer who suits only some options is warned about on the others.
- **What makes a signature "permitted"?** It's taken to mean that the signer is qualified, and breaks
  no restriction with a step that's already signed. Nobody is expected to look ahead.

## Rules that must always hold
1. An example assignment gives every step of its branch to a qualified person, and keeps every
   same-person and different-person restriction on that branch.
2. A branch is called impossible only if there's really no way to staff it.
3. Someone is called indispensable only when the search without them finishes and finds nothing.
4. Steps on exclusive branches never constrain each other.
5. A warning about early signatures is real: they're permitted, and the batch can't be finished
   after them.
6. An all-clear can be trusted: no one person's absence, and no run of permitted signatures, leaves
   a batch stuck. A search that gives up is reported as undecided, and never as safe or impossible.
