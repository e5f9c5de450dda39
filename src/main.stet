// The command: it reads the input files, calls the library and prints the report.
import cli
import io
import json { Json }
import system
import ./acceptance { Assessment }
import ./dismissals { Dismissal }
import ./guide { Guide }
import ./marks { Mark }
import ./policy { Policy }
import ./refusal { Refusal }
import ./report

// Judges each translation of a policy. Exits with 0 if all are accepted, 1 if any isn't, 2 if the
// input can't be judged, and 3 if the report can't be written.
data Options {
  guide: cli.File,             // each language's conventions, the terms and the rubric
  policy: cli.File,            // the numbered clauses in each language
  marks: List<cli.File>,       // reviewers' error marks, in any number of files
  dismissals: List<cli.File>,  // reviewers' dismissals of false alarms
  json: Bool,                  // print the report as JSON
}

Options is cli.Cli {
  guide as "GUIDE", policy as "POLICY", marks as "MARKS", dismissals as "--dismissals FILE"
}

type BadFile { message: Text }

// Unknown fields are refused, since a misspelled one would silently turn a check off.
fn load<T: Json + Owned>(file: cli.File) -> T {
  contents = io.read(file.path()) catch e { fail BadFile { message: "{e}" } }
  json.decode_strict<T>(contents) catch e {
    // The error's own text hides a Map's keys, which here are the language and the clause.
    place = if e.path.is_empty() { "" } else { "{e.path}: " }
    fail BadFile { message: "{file.path()}: {place}{e.reason}" }
  }
}

fn judge_files(options: Options) -> List<Assessment> {
  guide = load<Guide>(options.guide)
  policy = load<Policy>(options.policy)
  var marks = List<Mark>()
  for file in options.marks { marks.append(load<List<Mark>>(file)) }
  var dismissals = List<Dismissal>()
  for file in options.dismissals { dismissals.append(load<List<Dismissal>>(file)) }
  acceptance.judge(guide, policy, marks, dismissals)
}

fn report_error(exit_code: u8, message: Str) -> u8 {
  io.report(exit_code, "policy-acceptance: {system.unquoted_line(message)}")
}

fn main() -> u8 {
  options = cli.read<Options>("policy-acceptance") catch e { return cli.report(e) }
  assessments = judge_files(options) catch e {
    return match e {
      BadFile(bad) => report_error(2, bad.message)
      Refusal(refusal) => report_error(2, refusal.text())
    }
  }

  text = if options.json { report.as_json(assessments) } else { report.as_text(assessments) }
  io.write_stdout(text) catch e { return report_error(3, "the report is incomplete: {e}") }

  if assessments.all(each => each.grade.verdict is :accepted) { 0 } else { 1 }
}
