// Which spellings are one name, and where a name may be used twice.
import random { Rng }
import unicode
import server/scenarios { CommandResult, write_file }
import ../main { advice_on, check, printed, refused, two_operators, weighing, with_tool }

fn named_twice(name: Str, first_line: Int, later_line: Int) -> CommandResult {
  clash = "another choice \"{name}\", on line {first_line}, can be on the same branch"
  refused("procedure:{later_line}: {clash}, so rename one or merge them")
}

const result_choice = "choice result;option passes;option fails;end"

const pressing = "step baskı: imalat;step kapanış: imalat, kontrol;same baskı, kapanış"

// Gives each letter between square brackets a case, by English or Turkish rules.
fn recased(template: Str, edit rng: Rng) -> Text {
  var text = "", is_in_name = false
  for c in template.chars {
    if c is '[' | ']' {
      is_in_name = c == '['
    } else if is_in_name {
      cases = if c is 'i' | 'ı' { "iİıI" } else { "{c}{unicode.upper_char(c)}" }
      text.push_char(cases.char_list()[rng.below(cases.char_count())])
    } else {
      text.push_char(c)
    }
  }

  text
}

fn in_capitals(text: Str) -> Text { unicode.upper(text).replace("İ", "I") }

// These runs have a name in each place that one can be written. What they print is in capitals.
fn recased_runs(edit rng: Rng) -> List<CommandResult> {
  choice = "choice [işlem];option [sıvı];step [dizim]: [imalat], [ısı];option [iri];end"
  rules = "same [tartım]: [dizim];different [dizim], [izin]"
  procedure = "step [tartım]: [imalat];{choice};step [izin]: [anyone];{rules}"
  people = "[ipek]: [imalat], [ısı];[ışık]: [ısı], [imalat];[ali]: [imalat];[idil]: [none]"
  write_file(
    "batch",
    recased("signed [tartım]: [ali]\ntook [işlem]: [sıvı]\naway [idil]", edit rng),
  )
  runs: List<(Text, Text, Text)> = [
    (procedure, people, ""),
    (procedure, people, "--only '[işlem]: [iri]'"),
    (procedure, people, "--batch batch"),
    ("{procedure};step [izin]: [ısı]", people, ""),
    ("{procedure};choice [işlem];option a;option b;end", people, ""),
    ("{procedure};choice c;option [iri];option [iri];end", people, ""),
    (procedure, "{people};[ışık]: [none]", ""),
  ]

  runs
    .map(run => check(recased(run.0, edit rng), recased(run.1, edit rng), recased(run.2, edit rng)))
    .map(ended => {
      CommandResult {
        ..ended,
        stdout: in_capitals(ended.stdout),
        stderr: in_capitals(ended.stderr),
      }
    })
}

test "a choice can't have the name of one that it follows" with scenarios {
  making = "option sterile;step sterilize: aseptic;option oral;step blend: operator;end"
  packing = "option sterile;step seal: operator;option oral;step bottle: aseptic;end"
  steps = "choice product;{making};step inspect: operator;choice product;{packing}"
  with_tool(() => {
    expect check("{steps};different sterilize, bottle", "Ana: aseptic, operator;Ben: operator")
      == named_twice("product", 1, 8)
  })
}

test "a choice can't have the name of one that it's inside" with scenarios {
  inner = "choice RESULT;option passes;option fails;end"
  procedure = "step weigh: operator;choice result;option passes;option fails;{inner};end"
  with_tool(() => {
    expect check(procedure, two_operators) == named_twice("result", 2, 5)
  })
}

test "choices in the options of separate choices can't share a name" with scenarios {
  assay = "choice assay;option skipped;option run;{result_choice};end"
  dissolution = "choice dissolution;option run;{result_choice};option skipped;end"
  with_tool(() => {
    expect check("step weigh: operator;{assay};{dissolution}", two_operators)
      == named_twice("result", 5, 12)
  })
}

test "choices under different options of one choice may share a name" with scenarios {
  coating = "choice coating;option plain;option coated;{result_choice};end"
  product = "choice product;option sterile;{result_choice};option oral;{coating};end"
  with_tool(() => {
    expect check("step weigh: operator;{product}", two_operators) == printed(0, """
      Branch 1 (product = sterile, result = passes): can be staffed
        For example:
          weigh  Ana

      Branch 2 (product = sterile, result = fails): can be staffed
        For example:
          weigh  Ana

      Branch 3 (product = oral, coating = plain): can be staffed
        For example:
          weigh  Ana

      Branch 4 (product = oral, coating = coated, result = passes): can be staffed
        For example:
          weigh  Ana

      Branch 5 (product = oral, coating = coated, result = fails): can be staffed
        For example:
          weigh  Ana

      Summary: 5 of 5 branches can be staffed
      All clear.
      """)
  })
}

test "one person under two spellings can't verify their own work" with scenarios {
  (name, respelled) = each(
    ("Ayşe Yılmaz", "AYŞE YILMAZ"),
    ("Ali", "ALİ"),
    ("De Luca", "DeLuca"),
    ("O'Neil", "O’Neil"),
  )

  with_tool(() => {
    expect check(weighing, "{name}: operator;{respelled}: operator;Ben: operator")
      == refused("roster:2: {respelled} is already listed on line 1")
    expect check(weighing, "{name}: operator;Ben: operator;{respelled}: operator")
      == refused("roster:3: {respelled} is already listed on line 1")
  })
}

test "a signature that nobody gave can't complete a batch" with scenarios {
  name = each("Ben?", "~~Ben~~", "N/A", "Li Na")
  people = "{two_operators};NA: operator;Lina: operator"
  with_tool(() => {
    expect advice_on(weighing, people, "signed weigh: Ana;signed verify: {name}")
      == refused("batch:2: {name} isn't on the roster")
  })
}

test "a Turkish capital doesn't take a qualification away" with scenarios {
  people = "Ana: imalat, kontrol;Cem: imalat, kontrol;Ben: İmalat"
  with_tool(() => {
    expect check(pressing, people) == printed(3, """
      Branch 1: can be staffed
        For example:
          baskı    Ana
          kapanış  Ana
        Early signatures that would leave a batch stuck:
          If Ben signs "baskı", nobody is left for "kapanış".

      Summary: 1 of 1 branch can be staffed
        Risky signers, on at least one branch:
          baskı  Ben
      A batch could get stuck.
      """)

    expect advice_on(pressing, people, "signed baskı: Ben").exit_code == 1
  })
}

test "a Turkish name is found in capitals" with scenarios {
  procedure = "step tartım: imalat;step witness: anyone;different TARTIM, witness"
  people = "İpek Yılmaz: İMALAT;O'Neil: imalat;Cy: none"
  with_tool(() => {
    expect advice_on(procedure, people, "signed TARTIM: ipek  YILMAZ;away o'neil")
      == printed(0, "Next: step witness\n  Cy: safe\nThe batch is safe.")
  })
}

test "the case of a name never changes an answer, wherever it's written" (seed: Int)
    with scenarios {
  with_tool(() => {
    var rng = random.new(seed)
    answers = recased_runs(edit rng)
    expect answers.map(ended => ended.exit_code) == [3, 4, 1, 2, 2, 2, 2]
    expect recased_runs(edit rng) == answers
  })
}
