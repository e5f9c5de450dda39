// The library's entry point: `judge` grades each translation of a policy.
part proofs/acceptance

import json { Json }
import ./accounting { accounts_for_all, has_mark, keeps_respelled_mark }
import ./clause_numbers { is_same_number }
import ./clauses {
  Passages, find_defects, guards, has_no_amount, is_excusable, is_kept, is_read, read_version,
  run_checks,
}
import ./dismissals {
  Dismissal, Dismissed, Sifted, check_dismissals, loses_none, reports_each, sift,
}
import ./figure_check { has_same_amounts, has_same_amounts_but_for_time }
import ./findings { Alarms }
import ./guide { Guide }
import ./marks { Mark }
import ./pairing { Pairing, is_name, is_paired }
import ./passages { Reader }
import ./policy { Policy, Version, has_clause, has_distinct_numbers, has_wording, word_count }
import ./refusal { Refusal }
import ./rubric { Defect, Grade }
import ./stand_ins { stand_in }

pub data Assessment {
  language: Text,
  grade: Grade,
  source_words: Size,
  defects: List<Defect>,
  dismissed: List<Dismissed>,
  lapsed: List<Dismissal>,  // the dismissals that match no finding
}

pub Assessment is Json

// Returns an assessment for each version but the source, in the policy's order.
pub fn judge(
  guide: Guide,
  policy: Policy,
  marks: [Mark] = [],
  dismissals: [Dismissal] = [],
) -> List<Assessment> {
  // No translation is skipped, and nothing else is judged.
  claim if succeeds {
    result.map(assessment => assessment.language)
      == policy.versions.keys().filter(language => language != policy.source)
  }

  // Each grade is that of the assessment's own errors, by the guide's rubric and the source's
  // length.
  claim if succeeds {
    every assessment in result {
      assessment.source_words == word_count(policy.versions[policy.source])
        and assessment.grade == guide.rubric.grade(assessment.defects, assessment.source_words)
        and every defect in assessment.defects { guide.rubric.has_priced(defect) }
    }
  }

  // Whatever the rubric, the marks and the dismissals say, what's accepted has lost no clause and
  // changed no amount.
  claim if succeeds {
    every assessment in result {
      if assessment.grade.verdict is :accepted {
        keeps_clauses_and_amounts(
          policy.versions[policy.source],
          guide.reader(policy.source),
          policy.versions[assessment.language],
          guide.reader(assessment.language),
          assessment.dismissed,
        )
      }
    }
  }

  // Each mark reaches the assessment of its language, in an error of its clause.
  claim if succeeds {
    every mark in marks {
      any assessment in result {
        assessment.language == mark.language and has_mark(assessment.defects, mark)
      }
    }
  }

  // Each clause's errors hold its checks' standing findings and its marks, and no more. An error
  // that both found is there once, and separate errors stay separate. Each alarm that doesn't stand
  // was dismissed, or is hidden.
  claim if succeeds {
    every assessment in result {
      if read_version(guide.reader(policy.source), policy.versions[policy.source]) returns source
          and Pairing(policy, assessment.language) returns pairing
          and pairing.own_marks(marks) returns own_marks
          and read_version(
            guide.reader(assessment.language),
            pairing.translation,
          ) returns translation
          and run_checks(guide.rubric.checks, source, translation) returns alarms
          and sift(
            pairing,
            alarms,
            dismissals.filter(each => each.language == assessment.language),
          ) returns sifted {
        accounts_for_all(guide.rubric, assessment.defects, sifted.standing, own_marks)
          and loses_none(alarms, sifted.standing, assessment.dismissed)
      }
    }
  }

  // Each dismissal is for one of the translations.
  claim if succeeds {
    every each in dismissals {
      each.language != policy.source and policy.versions.has(each.language)
    }
  }

  // It's in the assessment of that language, with the one finding that it names or as lapsed.
  claim if succeeds {
    every assessment in result {
      reports_each(
        dismissals.filter(each => each.language == assessment.language),
        assessment.dismissed,
        assessment.lapsed,
      )
    }
  }

  // A clause has one name, however the translation, the marks and the dismissals write its number.
  claim if succeeds {
    every assessment in result { assessment.names_its_clauses(policy) }
  }

  // No version has two clauses that a number could mean.
  claim if succeeds {
    every _, version in policy.versions { has_distinct_numbers(version) }
  }

  // No clause is turned around by an invisible character, and no misspelled name turns a check off.
  claim if succeeds { policy.has_no_hidden_turn() }
  claim if succeeds { guide.names_only_what_it_has() }

  guide.check_names()
  policy.check_direction()
  policy.check_numbers()
  original = policy.versions.get(policy.source) else fail Refusal.no_source(policy.source)
  source_words = word_count(original)
  if source_words == 0 { fail Refusal.no_source(policy.source) }
  if policy.versions.size == 1 { fail Refusal.no_translations }
  for mark in marks {
    if mark.language == policy.source or not policy.versions.has(mark.language) {
      fail mark.refusal(:not_a_translation)
    }
  }

  check_dismissals(policy, dismissals)
  source = read_version(guide.reader(policy.source), original)
  languages = policy.versions.keys().filter(language => language != policy.source)
  assessments = languages.map(
    language => assess(guide, policy, source, source_words, marks, dismissals, language)
  )
  prove every assessment in assessments { guide.reader(assessment.language) succeeds }
  prove every mark in marks { languages.has(mark.language) }
  prove every at, language in languages {
    assessments[at].language == language and every mark in marks {
      mark.language != language or has_mark(assessments[at].defects, mark)
    }
  }

  assessments
}

// Each error and each dismissed finding has its clause's number as the source writes it, or as the
// translation does if the source lacks the clause.
spec fn Assessment.names_its_clauses(self, policy: Policy) -> Bool {
  opaque
  policy.versions.get(policy.source) is some(original)
    and policy.versions.get(@language) is some(translation)
    and (every each in @defects { is_name(each.clause, original, translation) })
    and every each in @dismissed { is_name(each.clause, original, translation) }
}

// The translation has wording for each clause that the original has, which is no placeholder or
// untranslated copy, and has the same amounts. Only where a finding was dismissed may a plain
// number have gained or lost a unit of time. A clause that it adds has no amount.
spec fn keeps_clauses_and_amounts(
  original: Version,
  original_reader: Reader,
  translation: Version,
  reader: Reader,
  dismissed: [Dismissed],
) -> Bool {
  opaque
  (every number, text in original {
    if has_wording(text) {
      has_clause(translation, number) and every written, translated in translation {
        if is_same_number(written, number) and has_wording(translated) {
          stand_in(original_reader.read(text), reader.read(translated)) is none
            and has_same_amounts_but_for_time(original_reader.read(text), reader.read(translated))
            and (has_same_amounts(original_reader.read(text), reader.read(translated))
              or dismissed.any(each => each.clause == number))
        }
      }
    }
  })
    and every written, translated in translation {
      has_clause(original, written)
        or not has_wording(translated)
        or has_no_amount(reader.read(translated))
    }
}

// Takes the source's clauses and length, which are worked out once for all its translations.
fn assess(
  guide: Guide,
  policy: Policy,
  source: Passages,
  source_words: Size,
  marks: [Mark],
  dismissals: [Dismissal],
  language: Str,
) -> Assessment {
  require policy.versions.has(language), policy.versions.has(policy.source)
  proved require every _, version in policy.versions { has_distinct_numbers(version) }
  proved require guide.reader(policy.source) succeeds
  proved require is_read(source, guide.reader(policy.source), policy.versions[policy.source])
  claim if succeeds { guide.reader(language) succeeds }
  claim if succeeds {
    result.language == language
      and result.source_words == source_words
      and result.grade == guide.rubric.grade(result.defects, source_words)
      and every defect in result.defects { guide.rubric.has_priced(defect) }
  }

  claim if succeeds {
    every mark in marks { mark.language != language or has_mark(result.defects, mark) }
  }

  claim if succeeds
      and Pairing(policy, language) returns pairing
      and pairing.own_marks(marks) returns own_marks
      and read_version(guide.reader(language), pairing.translation) returns translation
      and run_checks(guide.rubric.checks, source, translation) returns alarms
      and sift(
        pairing,
        alarms,
        dismissals.filter(each => each.language == language),
      ) returns sifted {
    accounts_for_all(guide.rubric, result.defects, sifted.standing, own_marks)
      and loses_none(alarms, sifted.standing, result.dismissed)
  }

  claim if succeeds and result.grade.verdict is :accepted {
    keeps_clauses_and_amounts(
      policy.versions[policy.source],
      guide.reader(policy.source),
      policy.versions[language],
      guide.reader(language),
      result.dismissed,
    )
  }

  claim if succeeds { result.names_its_clauses(policy) }

  claim if succeeds {
    reports_each(
      dismissals.filter(each => each.language == language),
      result.dismissed,
      result.lapsed,
    )
  }

  reader = guide.reader(language)
  pairing = Pairing(policy, language)
  translation = read_version(reader, pairing.translation)
  own_marks = pairing.own_marks(marks)
  proof are_named_once(
    policy.versions[policy.source],
    guide.reader(policy.source),
    source,
    policy.versions[language],
    pairing.translation,
    reader,
    translation,
  )
  alarms = run_checks(guide.rubric.checks, source, translation)
  sifted = sift(pairing, alarms, dismissals.filter(each => each.language == language))
  defects = find_defects(guide.rubric, source, translation, sifted.standing, own_marks)
  grade = guide.rubric.grade(defects, source_words)
  prove every at, mark in marks.filter(mark => mark.language == language) {
    has_mark(defects, mark)
  } by {
    keeps_respelled_mark(defects, own_marks[at], mark)
  }

  prove if grade.verdict is :accepted { keeps_passages(source, translation, sifted.dismissed) } by {
    only_dismissals_excuse(source, translation, alarms, sifted)
  }

  prove if grade.verdict is :accepted {
    keeps_clauses_and_amounts(
      policy.versions[policy.source],
      guide.reader(policy.source),
      policy.versions[language],
      reader,
      sifted.dismissed,
    )
  } by {
    holds_of_wording(
      policy.versions[policy.source],
      guide.reader(policy.source),
      source,
      policy.versions[language],
      pairing.translation,
      reader,
      translation,
      sifted.dismissed,
    )
  }

  Assessment {
    language,
    grade,
    source_words,
    defects,
    dismissed: sifted.dismissed,
    lapsed: sifted.lapsed,
  }
}
