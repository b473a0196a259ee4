// Takes the largest exam from its key to a regrade by rulings and one by a scheme, and kills the
// server on the way.
import exec
import json { Json }
import ./largest_exam {
  check_history, Made, questions, release, save_scheme, start, stop, students,
}

data Group { differences: List<Text> }
data QuestionGroups { question: Text, groups: List<Group> }
data Groups is Json { questions: List<QuestionGroups> }
data Ruling { question: Text, differences: List<Text>, points: Int? }
Ruling is Json { writes_null = true }
data Trial is Json { waiting: Int }

// Gives `points` to each group whose accents are right, and 0 to the rest.
fn rulings_json(groups: Groups, points: Int) -> Text {
  rulings = groups.questions.flat_map(each => each.groups.map(group => Ruling {
    question: each.question,
    differences: group.differences,
    points: if group.differences.has("accents") { 0 } else { points },
  }))

  json.object().put("rulings", rulings).finish()
}

// Gives `points` to every set of differences, on every question, or withdraws them all.
fn every_ruling_json(points: Int?) -> Text {
  kinds = "accents capitals punctuation articles word_order endings spelling missing_words "
    + "extra_words different_words"
  var sets: List<List<Text>> = [[]]
  for kind in kinds.words() { sets.append(sets.map(set => set + ["{kind}"])) }

  var rulings = List<Ruling>()
  for i in 0..questions {
    for differences in sets[1..] {
      rulings.push(Ruling { question: "q{i}", differences, points })
    }
  }

  json.object().put("rulings", rulings).finish()
}

fn main() {
  var server = start()
  (api, course, exam) = largest_exam.create()
  groups = api.get_json<Groups>("/courses/{course}/exams/{exam}/groups")
  if groups.questions.any(each => each.groups.size != 2) { panic("each question has two groups") }

  _ = api.post_json<Made>("/courses/{course}/exams/{exam}/rulings", every_ruling_json(0))
  for points in [2, 1] {
    _ = api.post_json<Made>("/courses/{course}/exams/{exam}/rulings", rulings_json(groups, points))
    release(api, course, exam)
    _ = exec.stop(server, :kill, 0s)
    server = start()
  }

  save_scheme(api, course, exam)
  _ = api.post_json<Made>("/courses/{course}/exams/{exam}/rulings", every_ruling_json(none))
  removal =
    api.post_json<Trial>("/courses/{course}/exams/{exam}/scheme/preview", `{"deductions":{}}`)
  if removal.waiting != students * questions { panic("only the scheme should mark the answers") }
  release(api, course, exam)

  check_history(api, course, exam, approvals: [0, students / 2, 0])
  stop(server)
}
