// The advice that --batch gives, and its refusals.
import server/scenarios { CommandResult, run_command, start_command, write_file }
import ../department { Department }
import ../main {
  advice_on, check_drawn, printed, refused, three_operators, two_operators, weighing, with_tool,
}
import ../played { DrawnBatch, Printed }

fn advice_on_drawn(batch: DrawnBatch, seed: Int, options: Str = "") -> CommandResult {
  advice_on(batch.drawn.procedure(), batch.drawn.roster(), batch.file(seed), options)
}

fn drawn_batch(seed: Int) -> DrawnBatch {
  drawn = if seed % 2 == 0 { Department.random(seed) } else { Department.forked(seed) }
  DrawnBatch.random(drawn, seed + 1)
}

test "a signer who is needed later would leave the batch stuck" with scenarios {
  steps = "step weigh: operator;step record review: QA;step release: QP"
  procedure = "{steps};different record review: weigh, release"
  people = "Ana: operator, QA;Hana: QA;Ivo: QA, QP;De Luca: QA, QP"
  with_tool(() => {
    expect advice_on(procedure, people, "# Batch 0417;away DeLuca;signed Weigh: ana")
      == refused("batch:2: DeLuca isn't on the roster")
    expect advice_on(procedure, people, "# Batch 0417;away De Luca;signed Weigh: ana")
      == printed(0, """
        Next: step record review
          Hana: safe
          Ivo: stuck
        The batch is safe.
        """)
  })
}

test "a batch is risky if a signer has to be picked before the option is known" with scenarios {
  product = "choice product;option sterile;step fill: aseptic;option oral;step compress: press;end"
  rules = "same weigh: fill, compress;different clear line, weigh"
  procedure = "step clear line: operator;step weigh: operator;{product};{rules}"
  people = "Ana: operator, aseptic;Ben: operator, press;Cy: operator"
  with_tool(() => {
    expect advice_on(procedure, people, "") == printed(3, """
      Next: step clear line
        Ana: risky (1 of 2 branches can be finished)
        Ben: risky (1 of 2 branches can be finished)
        Cy: risky (2 of 2 branches can be finished)
      The batch is risky.
      """)

    expect advice_on(procedure, people, "took product: oral") == printed(0, """
      Next: step clear line
        Ana: safe
        Ben: stuck
        Cy: safe
      The batch is safe.
      """)
  })
}

test "each dead end is named once, with the options that come before it" with scenarios {
  retest = "step investigate: investigator;step retest: analyst;different assay, retest"
  packs = "option blister;step pack blister: operator;option bottle;step pack bottle: bottler"
  assay = "step assay: analyst;choice assay result;option passes;option fails;{retest};end"
  people = "Ana: operator;Ben: bottler;Dev: analyst, investigator;Eve: analyst"
  with_tool(() => {
    expect advice_on(
      "{assay};choice packing;{packs};end",
      people,
      "signed assay: Dev;away Eve, Ben",
    )
      == printed(3, """
        Next: choice assay result
          passes: risky (1 of 2 branches can be finished)
          fails: stuck
        If assay result = passes, packing = bottle, nobody is left for "pack bottle".
        If assay result = fails, nobody is left for "retest".
        The batch is risky.
        """)
  })
}

test "a batch is stuck if someone who has to sign again is away" with scenarios {
  steps = "step compress: operator;step inspect: checker;step close record: operator"
  procedure = "{steps};same compress, close record"
  with_tool(() => {
    expect advice_on(procedure, "{two_operators};Chloe: checker", "signed compress: Ana;away Ana")
      == printed(1, """
        Next: step inspect
          Chloe: stuck
        Nobody is left for "close record".
        The batch is stuck.
        """)
  })
}

test "a batch that breaks a rule gets no advice" with scenarios {
  batch = "signed release: Ana;signed weigh: Ana;signed verify: Ana"
  with_tool(() => {
    expect advice_on("{weighing}, release;step release: QP", "{two_operators};Jo: QP", batch)
      == printed(5, """
        Broken: line 3: different weigh, verify, release
        Broken: line 4: step release: QP
        The batch breaks the procedure.
        """)
  })
}

test "a batch with nothing left to sign or choose is complete" with scenarios {
  result = "choice result;option passes;option fails"
  sterile = "option sterile;{result};step refilter: operator;end"
  oral = "option oral;{result};step rework: operator;end"
  procedure =
    "step weigh: operator;choice product;{sterile};{oral};end;different weigh: refilter, rework"
  batch = "took result: fails;signed rework: Ben;away Ana;took product: oral;signed weigh: Ana"
  with_tool(() => {
    expect advice_on(procedure, two_operators, batch) == printed(0, "The batch is complete.")
  })
}

test "a byte-order mark, CR LF, a spare none and a repeated absence are accepted" with scenarios {
  procedure = "\u{feff}{weighing};".replace(";", "\r\n")
  people = "\u{feff}Ana: operator\r\nBen: none, operator\r\nCy: operator\r\n"
  batch = "\u{feff}signed weigh: Ana\r\naway Cy\r\naway cy\r\n"
  with_tool(() => {
    expect advice_on(procedure, people, batch)
      == printed(0, "Next: step verify\n  Ben: safe\nThe batch is safe.")
  })
}

test "a mistake in a batch is reported with its file and line" with scenarios {
  result = "choice result;option passes;option fails;step retest: analyst;end"
  procedure = "step assay: analyst;{result};step release: QP"
  with_tool(() => {
    expect advice_on(procedure, "Dev: analyst;Jo: QP", "signed assay: Dev;signed release: Jo")
      == refused(
        `batch:2: "release" is signed, but no option is given for the earlier choice "result"`
      )

    expect run_command("procedure roster --batch missing")
      == refused("missing: no such file or folder")
  })
}

test "a second --batch can't hide the first" with scenarios {
  with_tool(() => {
    write_file("other", "away Cy\n")
    broken = "signed weigh: Ana;signed verify: Ana"
    second = each("--batch other", "--batch=other", "--effort 9 --batch other", "--batch batch")
    expect advice_on(weighing, three_operators, broken, second)
      == refused("--batch was given twice (see --help)")
  })
}

test "advice says undecided where a search gave up" with scenarios {
  triangle = "step a: a;step b: b;step c: c;different a, b, c"
  procedure = "step start: a;choice lot;option small;option large;step d: d;end;{triangle}"
  people = "Ana: a, b;Ben: a, c;Cy: b, c"
  with_tool(() => {
    expect advice_on(procedure, people, "", "--effort 0") == printed(4, """
      Next: step start
        Ana: undecided
        Ben: undecided
      If lot = small, it's undecided whether the batch can be finished.
      If lot = large, nobody is left for "d".
      The batch is undecided.
      """)

    expect advice_on("{triangle};step d: d", people, "", "--effort 0") == printed(1, """
      Next: step a
        Ana: stuck
        Ben: stuck
      It's undecided which step nobody is left for.
      The batch is stuck.
      """)
  })
}

test "advice that couldn't be written doesn't pass for a safe batch" with scenarios {
  with_tool(() => {
    expect advice_on(weighing, three_operators, "").exit_code == 0
    process = start_command("procedure roster --batch batch")
    process.close_output()
    expect process.wait_for_exit(1m) == 2
  })
}

test "a drawn batch gets the advice that playing every move gives" with scenarios {
  set_time_limit(120s)
  with_tool(() => {
    var endings = Map<Text, Int>(), risky_with_no_dead_end = 0
    for seed in 0..4000 {
      batch = drawn_batch(seed)
      Printed { exit_code, text } = batch.advice()
      expect advice_on_drawn(batch, seed) == CommandResult { exit_code, stdout: text }

      endings.increment(text.lines().last() else "")
      if exit_code == 3 and not text.contains("is left for") { risky_with_no_dead_end += 1 }
    }

    expect endings.size == 5 and endings.all((_, count) => count >= 100)
    expect risky_with_no_dead_end >= 30
  })
}

test "advice that's given in a hurry is right wherever it isn't undecided" with scenarios {
  set_time_limit(120s)
  with_tool(() => {
    var unfinished = 0
    for seed in 0..2000 {
      batch = drawn_batch(seed)
      Printed { exit_code, text } = batch.advice()
      hurried = advice_on_drawn(batch, seed, "--effort {seed / 2 % 2}")
      if not hurried.stdout.contains("undecided") {
        expect hurried == CommandResult { exit_code, stdout: text }
        continue
      }

      unfinished += 1
      expect hurried.stdout.lines()
        .all(line => line.contains("undecided") or text.lines().has(line))
      is_undecided = hurried.stdout.ends_with("The batch is undecided.\n")
      expect hurried.exit_code == if is_undecided { 4 } else { exit_code }
    }

    expect unfinished >= 50
  })
}

test "after an all-clear, a new batch is safe whoever signs first" with scenarios {
  set_time_limit(120s)
  with_tool(() => {
    for seed in 0..1000 {
      batch = DrawnBatch.empty(drawn_batch(seed).drawn)
      if check_drawn(batch.drawn).exit_code != 0 { continue }
      expect advice_on_drawn(batch, seed).stdout.lines()[1..].all(line => line.contains("safe"))
    }
  })
}
