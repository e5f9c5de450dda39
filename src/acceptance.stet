// The library's entry point: `judge` grades each translation of a policy.
import ./findings { Category, Finding }
import ./policy { Policy, Version, has_clause, has_wording, word_count }
import ./rubric { Defect, Grade, Rubric }

pub data Assessment { language: Text, grade: Grade, source_words: Size, defects: List<Defect> }

// A policy that can't be judged.
pub type Refusal = no_source(Text) | no_translations

pub Refusal is Shown {
  fn text(self) -> Text {
    match self {
      :no_source(language) => "the policy has no wording in its source language, {language}"
      :no_translations => "the policy has no translations"
    }
  }
}

fn whole_clause_defect(rubric: Rubric, number: Str, category: Category, message: Str) -> Defect {
  rubric.price(number, [Finding { category, severity: :critical, message }])
}

fn find_defects(rubric: Rubric, source: Version, translation: Version) -> List<Defect> {
  var defects = List<Defect>()
  for number, text in source {
    if has_wording(text) and not has_clause(translation, number) {
      defects.push(whole_clause_defect(rubric, number, :missing_clause, "the clause is missing"))
    }
  }

  for number, text in translation {
    if has_wording(text) and not has_clause(source, number) {
      defects.push(
        whole_clause_defect(rubric, number, :added_clause, "the source has no such clause")
      )
    }
  }

  defects
}

// Returns an assessment for each version but the source, in the policy's order.
pub fn judge(rubric: Rubric, policy: Policy) -> List<Assessment> {
  source = policy.versions.get(policy.source) else fail Refusal.no_source(policy.source)
  source_words = word_count(source)
  if source_words == 0 { fail Refusal.no_source(policy.source) }
  if policy.versions.size == 1 { fail Refusal.no_translations }

  var assessments = List<Assessment>()
  for language, translation in policy.versions {
    if language == policy.source { continue }
    defects = find_defects(rubric, source, translation)
    grade = rubric.grade(defects, source_words)
    assessments.push(Assessment { language, grade, source_words, defects })
  }

  assessments
}
