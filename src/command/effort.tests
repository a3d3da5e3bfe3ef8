// --effort, and what the report says when a search gives up.
import server/scenarios
import ../department { Department }
import ../expected { check_report }
import ../main { check, check_drawn, printed, ring_of, three_operators, two_operators, with_tool }

const undecided_report = """
  Branch 1: UNDECIDED
    The search for an assignment gave up.

  Summary: 0 of 1 branch can be staffed, 1 undecided
    Some searches gave up. A higher --effort may settle them.
  No problem was found, but that isn't an all-clear.
  """

test "a search that gives up is neither impossible nor all clear" with scenarios {
  with_tool(() => {
    expect check(ring_of(4), two_operators, "--effort 0") == printed(4, undecided_report)
  })
}

test "the last --effort is the one that counts" with scenarios {
  with_tool(() => {
    expect check(ring_of(4), two_operators, "--effort {each(9, 500)} --effort 0")
      == printed(4, undecided_report)
    expect check(ring_of(4), two_operators, "--effort 0 --effort 9").exit_code == 3
  })
}

// Five steps in a ring need three people, and it takes guesses to learn that two won't do.
test "nobody is called indispensable when the search without them gives up" with scenarios {
  with_tool(() => {
    hurried = check(ring_of(5), three_operators, "--effort 0")
    expect hurried.stdout.contains("  Undecided absences:\n    The search without Ana gave up.\n")
    expect not hurried.stdout.contains("Indispensable") and not hurried.stdout.contains("Without")
    expect hurried.exit_code == 4
    expect check(ring_of(5), three_operators).stdout
      .contains("Indispensable:\n    Ana  on 1 branch")
  })
}

test "a report that's made in a hurry is either complete, or says that it isn't" with scenarios {
  set_time_limit(120s)
  with_tool(() => {
    var unfinished = 0
    for seed in 0..2000 {
      drawn = Department.random(seed)
      hurried = check_drawn(drawn, "--effort {seed % 2}")
      if not hurried.stdout.contains(" gave up.\n") {
        expect hurried.exit_code == drawn.exit_code()
        check_report(drawn, hurried.stdout)
        continue
      }

      unfinished += 1
      expect hurried.stdout.contains("Some searches gave up.")
      expect not hurried.stdout.contains("All clear.")
      expect (hurried.exit_code, drawn.exit_code()) is (1, 1) | (3, 1 | 3) | (4, _)
    }

    expect unfinished >= 50
  })
}
