import tasks
import server/scenarios { kill, Reply, start }
import ./scenes { appeal, one_question, release_body, rulings, sign_up, Sitting, with_server }

with scenarios

const car = one_question("french", "la voiture rouge", tests_accents: false)
const strict_car = one_question("french", "la voiture rouge")

const papers: List<Str> = [
  "s1/l'auto rouge",
  "s2/le vélo rouge",
  "s3/une voiture rouge",
  "s4/le voiture rouge",
  "s5/la voiture rouge",
  "s6/",
]

const no_appeals = `{"appeals":[]}`

// The six `papers` earn 0, 0, 1, 1, 2 and 0 in the exam on the car.
fn ruled_sitting(body: Str = car) -> Sitting {
  sitting = Sitting(body)
  sitting.upload(papers)
  sitting.rule(["q1 different_words 0", "q1 articles 1"])
  sitting
}

// The appeals that are listed, each as `appeal` takes it.
fn Sitting.listed(self) -> List<Text> {
  shown = @get("appeals")
  List.filled_by(shown.int_at("appeals.size"), i => {
    (student, id) = (shown.text_at("appeals.{i}.student"), shown.text_at("appeals.{i}.question"))
    "{student} {id} {shown.json_at("appeals.{i}.points")}"
  })
}

test "an appeal lifts one answer, leaves its group alone, and outlasts a restart" {
  with_server(() => {
    sitting = ruled_sitting()
    groups = sitting.get("groups").json_at("questions")
    expect sitting.get("appeals").body == no_appeals

    saved = sitting.post("appeals", appeal("s1 q1 1.5"))
    expect saved.int_at("revision") == 4 and sitting.exam.ends_with(saved.text_at("id"))
    expect sitting.earned() == "1.50 0.00 1.00 1.00 2.00 0.00"
    expect sitting.get("preview").int_at("passes_after") == 4
    expect sitting.get("groups").json_at("questions") == groups

    listed = `{"appeals":[{"student":"s1","question":"q1","answer":"l'auto rouge","points":1.50}]}`
    expect sitting.get("appeals").body == listed
    kill()
    start([])
    expect sitting.get("appeals").body == listed
  })
}

test "an appeal is released like any regrade, and withdrawing it needs approval" {
  with_server(() => {
    sitting = ruled_sitting()
    Sitting { course, exam } = sitting
    expect course.release(exam).status() == 201
    (released, revision) = (sitting.get("grades").body, sitting.get("preview").int_at("revision"))

    sitting.settle("s1 q1 1.5")
    expect sitting.get("grades").body == released
    expect course.head.post("{exam}/releases", release_body(revision)).text_at("error")
      == "stale_preview"
    shown = sitting.get("preview")
    expect shown.int_at("changes.size") == 1 and shown.text_at("changes.0.student") == "s1"
    expect shown.json_at("changes.0.before") == `{"points":0.00,"out_of":2.00,"passed":false}`
    expect shown.json_at("changes.0.after") == `{"points":1.50,"out_of":2.00,"passed":true}`
    expect course.release(exam).status() == 201

    sitting.settle("s1 q1 null")
    expect sitting.get("preview").json_at("needs_approval") == `["s1"]`
    expect course.release(exam).text_at("error") == "approval_needed"
  })
}

test "no ruling or scheme moves an appeal's points, until it's withdrawn" {
  with_server(() => {
    sitting = ruled_sitting()
    sitting.settle("s3 q1 1.75")
    tried = sitting.post("rulings/preview", rulings(["q1 articles 0.5"]))
    expect tried.int_at("changes.size") == 1 and tried.text_at("changes.0.student") == "s4"
    sitting.rule(["q1 articles 0.5"])
    expect sitting.earned() == "0.00 0.00 1.75 0.50 2.00 0.00"

    sitting.rule(["q1 articles null"])
    scheme = `{"deductions":{"articles":25,"tested_accents":25}}`
    sitting.replace_scheme(scheme)
    expect sitting.earned() == "0.00 0.00 1.75 1.50 2.00 0.00"

    sitting.settle("s3 q1 0.25")
    expect sitting.earned() == "0.00 0.00 0.25 1.50 2.00 0.00"
    expect sitting.listed() == ["s3 q1 0.25"]

    sitting.settle("s3 q1 null")
    expect sitting.earned() == "0.00 0.00 1.50 1.50 2.00 0.00"
    expect sitting.get("appeals").body == no_appeals
  })
}

test "an answer with an appeal waits for no ruling" {
  with_server(() => {
    sitting = ruled_sitting()
    sitting.rule(["q1 different_words null"])
    expect sitting.get("preview").int_at("waiting") == 2

    sitting.settle("s1 q1 1.5")
    expect sitting.get("preview").int_at("waiting") == 1
    expect sitting.release().text_at("error") == "rulings_needed"

    sitting.settle("s2 q1 0")
    expect sitting.get("preview").int_at("waiting") == 0
    expect sitting.release().status() == 201
  })
}

test "an appeal that's refused saves nothing" {
  with_server(() => {
    sitting = ruled_sitting()
    sitting.upload(["s7"])
    sitting.settle("s1 q1 1.5")
    before = sitting.get("preview").body
    for (row, status, code) in [
      ("s1 q1 2.01", 409, "over_full_points"),
      ("s1 q9 1", 400, "unknown_question"),
      ("s1 q9 null", 400, "unknown_question"),
      ("s9 q1 1", 404, "not_found"),
      ("s9 q1 null", 404, "not_found"),
      ("s5 q1 1", 409, "nothing_to_appeal"),
      ("s6 q1 1", 409, "nothing_to_appeal"),
      ("s7 q1 0", 409, "nothing_to_appeal"),
    ] {
      refusal = sitting.post("appeals", appeal(row))
      expect refusal.status() == status and refusal.text_at("error") == code
    }

    for bad in [appeal("s1 q1 -1"), appeal("s1 q1 1.234"), `{"student":"s1","question":"q1"}`] {
      expect sitting.post("appeals", bad).status() == 400
    }

    expect sitting.get("preview").body == before
  })
}

test "nobody outside a course finds its appeals" {
  with_server(() => {
    (path, outsider) = ("{ruled_sitting().exam}/appeals", sign_up("cy"))
    expect outsider.get(path).status() == 404
    expect outsider.post(path, appeal("s1 q1 1.5")).status() == 404
  })
}

test "withdrawing an appeal that isn't there is a new revision, and changes no points" {
  with_server(() => {
    sitting = ruled_sitting()
    for at, student in ["s1", "s5", "s6"] {
      expect sitting.post("appeals", appeal("{student} q1 null")).int_at("revision") == 4 + at
    }

    expect sitting.earned() == "0.00 0.00 1.00 1.00 2.00 0.00"
  })
}

test "appeals are listed in the order of the questions, and then by student" {
  with_server(() => {
    first = `[{"id":"q2","key":"oui","points":1,"tests_accents":false},`
    sitting = ruled_sitting(car.replace("[", first))
    sitting.upload(["s3/une voiture rouge/non"])
    for row in ["s2 q1 2", "s1 q1 \"1.5\"", "s3 q2 1"] { sitting.settle(row) }
    expect sitting.listed() == ["s3 q2 1.00", "s1 q1 1.50", "s2 q1 2.00"]
  })
}

test "identical answers share an appeal's points, though the appeal is one student's" {
  with_server(() => {
    sitting = ruled_sitting()
    sitting.settle("s1 q1 1.5")
    sitting.upload(["s7/ l\u{2019}auto  rouge"])
    sitting.settle("s7 q1 null")
    expect sitting.earned() == "1.50 0.00 1.00 1.00 2.00 0.00 1.50"
    expect sitting.listed() == ["s1 q1 1.50"]

    sitting.settle("s7 q1 1")
    expect sitting.earned() == "1.00 0.00 1.00 1.00 2.00 0.00 1.00"
    expect sitting.listed() == ["s1 q1 1.00", "s7 q1 1.00"]

    sitting.settle("s7 q1 null")
    expect sitting.earned() == "1.50 0.00 1.00 1.00 2.00 0.00 1.50"
    sitting.settle("s1 q1 null")
    expect sitting.earned() == "0.00 0.00 1.00 1.00 2.00 0.00 0.00"
  })
}

test "an appeal can't give full points to a wrong accent that's tested" {
  with_server(() => {
    sitting = ruled_sitting(strict_car)
    sitting.upload(["s2/la voiture rougé"])
    refusal = sitting.post("appeals", appeal("s2 q1 2"))
    expect refusal.status() == 409 and refusal.text_at("error") == "accent_ignored"

    sitting.settle("s1 q1 2")
    sitting.settle("s2 q1 1.99")
    expect sitting.earned() == "2.00 1.99 1.00 1.00 2.00 0.00"
  })
}

test "neither a ruling nor an appeal frees a wrong accent in a word that's run into the next" {
  with_server(() => {
    sitting = ruled_sitting(one_question("french", "il est allé jusqu'à Paris"))
    rows: List<Str> = ["s1/il est allée jusqua Paris", "s2/il est allée jusquà Paris"]
    sitting.upload(rows)
    sitting.rule(["q1 punctuation+endings+missing_words 2"])
    expect sitting.earned().starts_with("null 2.00 ")

    ruling = rulings(["q1 accents+punctuation+endings+missing_words 2"])
    expect sitting.post("rulings", ruling).text_at("error") == "accent_ignored"
    expect sitting.post("appeals", appeal("s1 q1 2")).text_at("error") == "accent_ignored"
  })
}

test "an appeal lasts until an upload gives the student a different answer" {
  with_server(() => {
    sitting = ruled_sitting()
    sitting.settle("s1 q1 1.5")
    for rows in [papers, ["s1/l\u{2019}auto rouge "], ["s1", "s2/un vélo rouge"]] {
      sitting.upload(rows)
      expect sitting.earned() == "1.50 0.00 1.00 1.00 2.00 0.00"
    }

    sitting.upload(["s1/la rouge voiture"])
    expect sitting.earned() == "null 0.00 1.00 1.00 2.00 0.00"
    expect sitting.get("appeals").body == no_appeals
    sitting.rule(["q1 word_order 0.5"])
    expect sitting.earned() == "0.50 0.00 1.00 1.00 2.00 0.00"

    sitting.upload(papers)
    expect sitting.earned() == "0.00 0.00 1.00 1.00 2.00 0.00"
  })
}

test "an appeal ends when its student's answers are removed" {
  with_server(() => {
    sitting = ruled_sitting()
    for row in ["s1 q1 1.5", "s2 q1 0.5"] { sitting.settle(row) }
    sitting.remove("s1")
    expect sitting.listed() == ["s2 q1 0.50"]

    sitting.upload(papers)
    expect sitting.earned() == "0.00 0.50 1.00 1.00 2.00 0.00"
  })
}

test "a new key keeps an appeal, which stands aside while the key accepts the answer" {
  with_server(() => {
    sitting = ruled_sitting()
    sitting.settle("s1 q1 1.5")
    sitting.replace_key(car.replace("la voiture", "la [belle] voiture"))
    expect sitting.earned().starts_with("1.50 ")

    sitting.replace_key(car.replace("la voiture", "(la voiture|l'auto)"))
    expect sitting.earned().starts_with("2.00 ") and sitting.get("appeals").body == no_appeals

    sitting.replace_key(car)
    expect sitting.earned().starts_with("1.50 ") and sitting.listed() == ["s1 q1 1.50"]
  })
}

test "a new key drops a question's appeals when it drops its rulings" {
  key = each(car.replace(":2", ":3"), strict_car, car.replace("q1", "q2"))
  with_server(() => {
    sitting = ruled_sitting()
    sitting.settle("s1 q1 1.5")
    sitting.replace_key(key)
    expect sitting.get("appeals").body == no_appeals
    if key.contains("q1") { expect sitting.earned().starts_with("null ") }

    sitting.replace_key(car)
    expect sitting.get("appeals").body == no_appeals and sitting.earned().starts_with("null ")
  })
}

test "an appeal of full points stands aside if a new key finds a wrong accent in its answer" {
  with_server(() => {
    sitting = ruled_sitting(strict_car)
    sitting.upload(["s1/le velo rouge", "s2/le vèlo rouge"])
    for row in ["s1 q1 2", "s2 q1 1.5"] { sitting.settle(row) }

    sitting.replace_key(strict_car.replace("la voiture", "(la voiture|le vélo)"))
    expect sitting.earned().starts_with("null 1.50 ") and sitting.listed() == ["s2 q1 1.50"]
  })
}

test "an appeal that stands aside isn't listed, even if another student's marks its answer" {
  with_server(() => {
    sitting = Sitting(strict_car)
    sitting.upload(["s1/le velo rouge", "s2/le velo rouge"])
    for row in ["s2 q1 0.5", "s1 q1 2"] { sitting.settle(row) }
    expect sitting.listed() == ["s1 q1 2.00", "s2 q1 2.00"]

    sitting.replace_key(one_question("french", "(la voiture|le vélo) rouge"))
    expect sitting.listed() == ["s2 q1 0.50"] and sitting.earned() == "0.50 0.50"

    sitting.replace_key(strict_car)
    expect sitting.listed() == ["s1 q1 2.00", "s2 q1 2.00"] and sitting.earned() == "2.00 2.00"
  })
}

// s1 and s2 differ only in an accent. s1 has it right and earns 1, and s2 earns 0.5.
fn coffee_sitting(tests_accents: Bool = true) -> Sitting {
  sitting = Sitting(one_question("french", "le café noir", tests_accents))
  sitting.upload(["s1/la café noir", "s2/la cafe noir"])
  sitting.rule(["q1 articles 1", "q1 accents+articles 0.5"])
  sitting
}

fn expect_clash(refusal: Reply, wrong: Str, right: Str) {
  expect refusal.status() == 409 and refusal.text_at("error") == "accent_ignored"
  expect refusal.text_at("field") == "q1"
  expect refusal.text_at("message")
    == "q1: tests accents, so {wrong} has to earn less than {right}, or nothing"
}

test "no release is made while an appeal leaves a wrong accent earning as much as the right one" {
  with_server(() => {
    sitting = coffee_sitting()
    for row in ["s2 q1 0.99", "s1 q1 2", "s2 q1 1.99", "s1 q1 null"] { sitting.settle(row) }
    expect sitting.earned() == "1.00 1.99"
    expect_clash(sitting.release(), wrong: "s2", right: "s1")

    sitting.settle("s2 q1 0.75")
    expect sitting.release().status() == 201
    released = sitting.get("grades").body

    sitting.rule(["q1 articles 0.6"])
    expect sitting.listed() == ["s2 q1 0.75"]
    for approved in [["s1"], List<Text>()] { expect_clash(sitting.release(approved), "s2", "s1") }
    expect sitting.get("grades").body == released
  })
}

test "an appeal may lift a wrong accent above the right one where accents aren't tested" {
  with_server(() => {
    sitting = coffee_sitting(tests_accents: false)
    for row in ["s2 q1 1", "s1 q1 0.5", "s1 q1 null", "s2 q1 1.99"] { sitting.settle(row) }
    expect sitting.release().status() == 201
    sitting.rule(["q1 articles 0.6"])
    expect sitting.release(["s1"]).status() == 201
  })
}

test "an appeal is only held against an answer that differs in nothing but accents" {
  other = each("La café noir", "la café noir.", "un café noir")
  with_server(() => {
    sitting = coffee_sitting()
    sitting.upload(["s1/{other}"])
    for row in ["s1 q1 0.25", "s2 q1 1.5"] { sitting.settle(row) }
    expect sitting.release().status() == 201
  })
}

test "an appeal is refused if it would leave a wrong accent earning as much as the right one" {
  with_server(() => {
    sitting = coffee_sitting()
    before = sitting.get("preview").body
    for row in ["s2 q1 1", "s2 q1 1.99", "s2 q1 2", "s1 q1 0.5"] {
      expect_clash(sitting.post("appeals", appeal(row)), wrong: "s2", right: "s1")
    }

    expect sitting.post("appeals", appeal("s2 q1 2.01")).text_at("error") == "over_full_points"
    expect sitting.get("preview").body == before

    // There's nothing left to lose.
    for row in ["s2 q1 0", "s1 q1 0"] { sitting.settle(row) }
    expect sitting.release().status() == 201
  })
}

test "an upload may bring the right accent after an appeal, and then holds up the release" {
  with_server(() => {
    sitting = Sitting(one_question("french", "le café noir"))
    sitting.rule(["q1 different_words 0", "q1 accents+different_words 0"])
    sitting.upload(["s1/le cafe sombre"])
    sitting.settle("s1 q1 1")
    sitting.upload(["s2/le café sombre"])
    expect sitting.earned() == "1.00 0.00"
    expect_clash(sitting.release(), wrong: "s1", right: "s2")
    expect_clash(sitting.post("appeals", appeal("s2 q1 1")), wrong: "s1", right: "s2")

    sitting.settle("s2 q1 1.5")
    expect sitting.release().status() == 201
  })
}

test "an appeal is saved while the other answer waits, or beside a clash between two others" {
  with_server(() => {
    sitting = coffee_sitting()
    sitting.rule(["q1 articles null"])
    sitting.settle("s2 q1 1.5")
    expect sitting.release().text_at("error") == "rulings_needed"

    sitting.rule(["q1 articles 1"])
    sitting.upload(["s3/la cafè noir"])
    sitting.settle("s3 q1 0.75")
    expect_clash(sitting.release(), wrong: "s2", right: "s1")
  })
}

test "of two appeals that race, and together would free an accent, just one is saved" {
  with_server(() => {
    sitting = coffee_sitting()
    statuses = simulate(only: [], () => tasks.map_index(2, i => {
      sitting.post("appeals", appeal(["s1 q1 0.75", "s2 q1 0.75"][i])).status()
    }))

    expect statuses.sorted() == [200, 409]
    expect sitting.earned() == if statuses[0] == 200 { "0.75 0.50" } else { "1.00 0.75" }
  })
}

test "an appeal that's sent again gets its first reply, even once its student is gone" {
  with_server(() => {
    Sitting { course, exam } = coffee_sitting()
    ta = course.instructor.with_header("idempotency-key", "appeal")
    first = ta.post("{exam}/appeals", appeal("s2 q1 0.75"))
    expect course.head.delete("{exam}/responses/s2").status() == 200
    expect first.status() == 200
      and ta.post("{exam}/appeals", appeal("s2 q1 0.75")).body == first.body
  })
}
