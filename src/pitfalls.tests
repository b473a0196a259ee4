// What README.md warns an instructor of, and the ways round that it gives.
import server/scenarios
import ./grouping { group }
import ./scenes { one_question, Sitting, with_server }

with scenarios

// `deductions` are the scheme's, apart from 25 for tested accents. s1, s2 and so on write
// `answers`.
fn sitting_of(key: Str, deductions: Str, answers: [Str], language: Str = "french") -> Sitting {
  sitting = Sitting(one_question(language, key))
  sitting.replace_scheme(`{"deductions":{"tested_accents":25,` + deductions + "}}")
  sitting.upload_numbered(answers)
  sitting
}

fn Sitting.upload_file(self, text: Str) {
  expect @course.instructor.post("{@exam}/responses.csv", text, :text).status() == 200
}

test "a number's comma or sign is only punctuation" {
  (key, written) = ("3,5 euros", ["35 euros", "-3,5 euros", "3,6 euros"])
  expect written.map(answer => group(key, answer, :french, true))
    == ["punctuation", "punctuation", "different_words"]
  with_server(() => {
    sitting = sitting_of(key, `"punctuation":0`, written)
    expect sitting.earned() == "2.00 2.00 null"
    sitting.rule(["q1 punctuation 0"])
    expect sitting.earned() == "0.00 0.00 null"
  })
}

test "a pronoun that looks like an article is marked as one" {
  (key, written) = ("je le lui donne", ["je lui donne", "je lui le donne"])
  expect written.all(answer => group(key, answer, :french, true) == "articles")
  with_server(() => {
    sitting = sitting_of(key, `"articles":0,"missing_words":50,"word_order":50`, written)
    expect sitting.earned() == "2.00 2.00"
    sitting.rule(["q1 articles 1"])
    expect sitting.earned() == "1.00 1.00"
  })
}

test "a scheme marks an answer that says the opposite of the key" {
  (key, answer) = ("le café est noir", "le café n'est pas noir")
  expect group(key, answer, :french, true) == "punctuation extra_words"
  with_server(() => {
    sitting = sitting_of(key, `"punctuation":0,"extra_words":25`, [answer])
    expect sitting.earned() == "1.50"
    sitting.replace_scheme(`{"deductions":{"tested_accents":25,"punctuation":0}}`)
    expect sitting.earned() == "null"
  })
}

test "a ruling that only repeats the scheme can lower another group" {
  (key, answer) = ("le café noir", "la café noirs")
  expect group(key, answer, :french, true) == "articles endings"
  with_server(() => {
    sitting = sitting_of(key, `"articles":25,"endings":50`, [answer])
    expect sitting.earned() == "0.50"
    for (ruling, points) in [
      ("endings 2", "1.50"),
      ("articles 1.5", "0.50"),
      ("articles null", "1.50"),
    ] {
      sitting.rule(["q1 {ruling}"])
      expect sitting.earned() == points
    }
  })
}

test "other words with just the letters of an accepted answer are taken for a misplaced space" {
  (key, wider) = ("(él|ella) ve", "(él|ella) [la] ve")
  expect group(key, "el la ve", :spanish, true) == "punctuation"
  expect group(key, "él la ve", :spanish, true) == "accents punctuation"
  expect group(wider, "el la ve", :spanish, true) == "punctuation"
  with_server(() => {
    sitting = sitting_of(key, `"punctuation":10`, ["el la ve", "él la ve"], "spanish")
    expect sitting.earned() == "1.80 1.30"
    sitting.replace_key(one_question("spanish", wider))
    expect sitting.earned() == "1.80 2.00"
    expect sitting.get("groups").int_at("questions.0.accepted") == 1
    sitting.settle("s1 q1 1.5")
    expect sitting.earned() == "1.50 2.00"
  })
}

test "a question's answers are blank while it has another id" {
  with_server(() => {
    dog = one_question("french", "le chien")
    sitting = Sitting(dog)
    sitting.upload(["s1/le chien"])
    sitting.replace_key(dog.replace("q1", "Q1"))
    expect sitting.earned() == "0.00" and sitting.get("preview").int_at("waiting") == 0
    sitting.replace_key(dog)
    expect sitting.earned() == "2.00"
  })
}

test "a spreadsheet's repeated header becomes a student" {
  with_server(() => {
    sitting = Sitting(one_question("french", "le chien"))
    sitting.upload_file("student,q1\ns1,le chien\nstudent,q1\ns2,le chien\n")
    expect sitting.earned() == "2.00 2.00 null"
    shown = sitting.get("groups")
    expect shown.json_at("questions.0.groups.0.differences") == `["different_words"]`
    expect shown.json_at("questions.0.groups.0.answers.0.students") == `["student"]`
    sitting.remove("student")
    expect sitting.earned() == "2.00 2.00"
  })
}

test "stray quotes swallow a row of a file with tabs" {
  with_server(() => {
    sitting = Sitting(one_question("french", "le chien"))
    sitting.upload_file("student\tq1\ns1\t\"le chien\ns2\tle chien\"\n")
    expect sitting.get("preview").int_at("students") == 1
    sitting.upload_file("student\tq1\ns1\t\"\"\"le chien\"\ns2\t\"le chien\"\"\"\n")
    expect sitting.get("preview").int_at("students") == 2
  })
}

test "a blank cell ends an appeal for good" {
  with_server(() => {
    sitting = Sitting(one_question("french", "le chien"))
    sitting.upload(["s1/le chiot"])
    sitting.settle("s1 q1 1.5")
    sitting.upload_file("student,q1\ns1,\n")
    sitting.upload(["s1/le chiot"])
    expect sitting.earned() == "null"
  })
}

test "the language `other` suits Chinese and Turkish badly" {
  expect group("我是学生", "我不是学生", :other, true) == "spelling"
  expect group("iyi günler", "İyi günler", :other, true) == "accents capitals"
  expect group("iyi günler", "Iyi günler", :other, true) == "capitals"
}
