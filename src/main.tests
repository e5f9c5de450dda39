// These tests run the real main on a simulated machine.
import server/scenarios { CommandResult, run_command, write_file }
import ./helpers { bijoux, jewels }

const swiss_guide: [u8] = embed "../example/guide.json"

fn with_tool(scene: fn()) {
  scenarios.run(main, autostart: false, () => {
    write_file("guide", swiss_guide)
    scene()
  })
}

// Judges a policy that has this JSON for its German and its French clauses.
fn run_on(german: Str, french: Str, more_arguments: Str = "") -> CommandResult {
  write_file("policy", `{"source": "de", "versions": {"de": ` + german + `, "fr": ` + french + `}}`)
  run_command("guide policy {more_arguments}")
}

fn refusal(message: Str) -> CommandResult {
  CommandResult { exit_code: 2, stderr: "policy-acceptance: {message}\n" }
}

test "a clean translation exits with 0" with scenarios {
  with_tool(() => {
    expect run_on(`{"1": "Der Anfang"}`, `{"1": "Le début"}`)
      == CommandResult { stdout: "fr: accepted (0 points in 2 words)\n" }
  })
}

test "a refused translation exits with 1, and names its clauses" with scenarios {
  report = """
    fr: rejected (30 points in 2 words)
      clauses responsible: 2
      clause 2: 30 points, blocks acceptance
        critical missing clause (check): the clause is missing

    """
  with_tool(() => {
    expect run_on(`{"1": "Anfang", "2": "Ende"}`, `{"1": "Début"}`)
      == CommandResult { exit_code: 1, stdout: report }
  })
}

test "the input can't forge a line of the report" with scenarios {
  with_tool(() => {
    result = run_on(`{"1\nit: accepted": "Anfang"}`, `{}`)
    expect result.exit_code == 1
    expect not result.stdout.contains("\nit: accepted")
  })
}

test "input that can't be judged exits with 2" with scenarios {
  with_tool(() => {
    expect run_command("guide absent") == refusal(`"absent": no such file or folder`)
    expect run_on(`{}`, `{}`) == refusal("the policy has no wording in its source language, de")
    expect run_on(`{"1": "Anfang"}`, `{"1": "Début", "1": "Fin"}`)
      == refusal("policy: versions.fr.1: appears twice")
    expect run_on(`{"1": "Anfang"}`, `{"1": "Début", "1.": "Fin"}`)
      == refusal("clauses “1” and “1.” in fr have the same number")
  })
}

const anas_marks = `
  [{"reviewer": "Ana", "language": "fr", "clause": "1", "category": "amount",
    "severity": "major", "quote": "300", "note": "should be 200"}]
  `

test "marks from several files are merged with the checks" with scenarios {
  report = """
    fr: rejected (30 points in 2 words)
      clauses responsible: 1
      clause 1: 30 points, blocks acceptance
        critical amount (check): “CHF 200” (200 CHF) became “300 francs” (300 CHF)
        major amount (reviewer Ana): “300” should be 200
        major amount (reviewer Ben): “300” should be 200

    """
  with_tool(() => {
    write_file("ana", anas_marks)
    write_file("ben", anas_marks.replace("Ana", "Ben"))
    expect run_on(`{"1": "CHF 200"}`, `{"1": "300 francs"}`, "ana ben")
      == CommandResult { exit_code: 1, stdout: report }
    expect run_on(`{"2": "CHF 200"}`, `{"2.": "300 francs"}`, "ana")
      == refusal("Ana's mark on clause 1 in fr can't be placed: neither version has that clause")
    expect run_on(`{"1": "CHF 200"}`, `{"1": "200 francs"}`, "ana") == refusal(
      "Ana's mark on clause 1 in fr can't be placed: “300” isn't there as whole words, or not that often"
    )
  })
}

test "--json gives the same report to programs" with scenarios {
  with_tool(() => {
    result = run_on(`{"1": "CHF 200"}`, `{"1": "à 300 francs"}`, "--json")
    expect result.exit_code == 1
    french = json.parse(result.stdout)
    expect french.root().item(0).at("grade").json()
      == `{"verdict":"rejected","points":30,"responsible_clauses":["1"]}`
    finding = french.root().item(0).at("defects").item(0).at("findings").item(0)
    expect finding.at("translation").json() == `{"start":3,"end":13}`
  })
}

test "one returned translation exits with 1, though the others are accepted" with scenarios {
  policy = `
    {"source": "de", "versions": {
      "de": {"1": "Es gilt die Prämie, so wie sie in der Police steht, für die ganze Dauer des Vertrags"},
      "fr": {"1": "La prime"}, "it": {"1": "La tassa"}, "rm": {"1": "La premia"}
    }}
    `
  report = """
    fr: accepted (0 points in 17 words)
    it: returned for correction (5 points in 17 words)
      clauses responsible: 1
      clause 1: 5 points
        major term (check): “Prämie” (premium) has no approved form here [id 3d6eb61f9753]
    rm: accepted (0 points in 17 words)

    """
  with_tool(() => {
    write_file("policy", policy)
    expect run_command("guide policy") == CommandResult { exit_code: 1, stdout: report }
  })
}

test "a misspelled field or option is refused, and not ignored" with scenarios {
  with_tool(() => {
    write_file("ana", anas_marks.replace("note", "notes"))
    expect run_on(`{"1": "CHF 300"}`, `{"1": "CHF 300"}`, "ana")
      == refusal("ana: [0].notes: line 2: notes isn't allowed here. Did you mean note?")
    expect run_on(`{"1": "CHF 300"}`, `{"1": "CHF 300"}`, "--jsno").exit_code == 2
  })
}

test "a clause that would show its digits backward is refused" with scenarios {
  with_tool(() => {
    expect run_on(`{"3.1": "CHF 500"}`, `{"3.1": "CHF \u202e500"}`)
      == refusal("clause 3.1 in fr has U+202E, which makes text run from right to left")
  })
}

fn run_with_guide(right: Str, wrong: Str) -> CommandResult {
  write_file("guide", swiss_guide.replace(right, wrong))
  run_on(`{"1": "Anfang"}`, `{"1": "Début"}`)
}

test "a misspelled language or condition in the guide is refused" with scenarios {
  with_tool(() => {
    expect run_with_guide(`"fr": ["quote-part"]`, `"frr": ["quote-part"]`)
      == refusal("the guide names “frr” under terms.deductible.avoid, but not among its languages")
    expect run_with_guide(`["not"]`, `["nott"]`)
      == refusal("the guide names “nott” under never_added, but not among its conditions")
  })
}

const jewels_json: Text = `{"1": "` + jewels + `"}`
const bijoux_json: Text = `{"1": "` + bijoux + `"}`

const anas_dismissal =
  `{"reviewer":"Ana","language":"fr","clause":"1","id":"14d60b5a5ffb","reason":"ne … que"}`

// Ana's dismissal and Ben's, which is hers with one change.
fn run_with_dismissals(hers: Str, his: Str, option: Str = "") -> CommandResult {
  bens = anas_dismissal.replace("Ana", "Ben").replace(hers, his)
  write_file("dismissals", "[{anas_dismissal}, {bens}]")
  run_on(jewels_json, bijoux_json, "--dismissals dismissals {option}")
}

test "a dismissed finding is counted once, and shown with each reviewer and reason" with scenarios {
  report = """
    fr: accepted (0 points in 6 words), 1 finding dismissed
      dismissed in clause 1:
        critical condition (check): “nur im Tresor versichert” (only) has no counterpart [id 14d60b5a5ffb]
        dismissal by Ana: ne … que
        dismissal by Ben: agreed

    """
  with_tool(() => {
    expect run_on(jewels_json, bijoux_json).exit_code == 1
    expect run_with_dismissals("ne … que", "agreed") == CommandResult { stdout: report }
  })
}

test "a lapsed dismissal is listed, and isn't counted in the headline" with scenarios {
  report = """
    fr: accepted (0 points in 1 word)
      lapsed in clause 1, where no finding has id 14d60b5a5ffb:
        dismissal by Ana: ne … que

    """
  with_tool(() => {
    write_file("dismissals", "[{anas_dismissal}]")
    expect run_on(`{"2": "Ende"}`, `{"2": "Fin"}`, "--dismissals dismissals")
      == CommandResult { stdout: report }
  })
}

test "--json has the ids, the dismissed findings and the lapsed dismissals" with scenarios {
  with_tool(() => {
    first = json.parse(run_on(jewels_json, bijoux_json, "--json").stdout)
    finding = first.root().item(0).at("defects").item(0).at("findings").item(0).json()
    expect finding.starts_with(`{"id":"14d60b5a5ffb","category":"condition",`)

    second = json.parse(run_with_dismissals("14d", "000", "--json").stdout)
    french = second.root().item(0)
    expect french.at("defects").json() == "[]"
    expect french.at("dismissed").json()
      == `[{"clause":"1","finding":` + finding + `,"dismissals":[` + anas_dismissal + `]}]`
    expect french.at("lapsed").json()
      == "[{anas_dismissal.replace("Ana", "Ben").replace("14d", "000")}]"
  })
}

test "both reports name a clause as the source does, but a lapsed one as it was written"
    with scenarios {
  report = """
    fr: rejected (20 points in 6 words)
      clauses responsible: 1
      clause 1: 20 points, blocks acceptance
        critical condition (check): “nur im Tresor versichert” (only) has no counterpart [id 14d60b5a5ffb]
      lapsed in clause 2., where no finding has id 14d60b5a5ffb:
        dismissal by Ana: ne … que

    """
  with_tool(() => {
    restyled = bijoux_json.replace(`"1"`, `"1."`)
    write_file("stray", "[{anas_dismissal.replace(`"1"`, `"2."`)}]")
    expect run_on(jewels_json, restyled, "--dismissals stray")
      == CommandResult { exit_code: 1, stdout: report }
    expect run_on(jewels_json, restyled, "--json") == run_on(jewels_json, bijoux_json, "--json")
  })
}

test "a refusal says which dismissal is at fault" with scenarios {
  with_tool(() => {
    expect run_with_dismissals("ne … que", "   ") == refusal(
      "dismissal 2 (of 14d60b5a5ffb in clause 1 in fr, by “Ben”) is refused: its reason is blank"
    )
    expect run_with_dismissals(`"fr"`, `"de"`).stderr.ends_with("has no such translation\n")
    expect run_with_dismissals("reason", "note").stderr.contains("dismissals: [1].note")
  })
}

test "a second file of dismissals adds to the first, so that none goes unreported" with scenarios {
  with_tool(() => {
    write_file("more", "[{anas_dismissal.replace("Ana", "Cla")}]")
    expect run_with_dismissals("Ben", "Bea", "--dismissals more").stdout.count("dismissal by") == 3
  })
}

test "a dismissal can't forge a line of the report" with scenarios {
  with_tool(() => {
    result = run_with_dismissals(each("Ben", "14d", "que"), `\nit: accepted`)
    expect result.exit_code == 0
    expect not result.stdout.contains("\nit: accepted")
  })
}
