import ./samples { plan_of }

test "each search that gave up is listed as undecided" {
  plan = plan_of("step a: x;step b: x;step c: x", "Ana: x;Ben: x;Cy: x")
  found = Staffed {
    example: Map.of_pairs([(0, 0), (1, 1), (2, 2)]),
    absences: Absences { undecided: [0, 2] },
    signatures: EarlySignatures {
      undecided: [
        staffing.Signature { step: 0, person: 1 },
        staffing.Signature { step: 0, person: 2 },
        staffing.Signature { step: 1, person: 0 },
      ],
      undecided_steps: [1, 2],
    },
  }

  expect describe(plan, 1, Branch.first(plan.procedure), :staffed(found)) == """
    Branch 1: can be staffed
      For example:
        a  Ana
        b  Ben
        c  Cy
      Undecided absences:
        The search without Ana gave up.
        The search without Cy gave up.
      Undecided signatures:
        The search in which Ben or Cy signs "a" gave up.
        The search in which Ana signs "b" gave up.
        The search for signatures that block "b" gave up.
        The search for signatures that block "c" gave up.

    """
}
