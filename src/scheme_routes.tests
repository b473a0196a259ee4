import server/scenarios { kill, Reply, start }
import ./scenes {
  one_question, quiz, release_body, rulings, sign_up, Sitting, usual_scheme, with_server,
}

with scenarios

const no_scheme = `{"deductions":{}}`

const coffee = one_question("french", "le café noir")

// An exam with the usual scheme, in which s1, s2 and so on wrote `answers`.
fn sitting_with_scheme(answers: [Str], body: Str = coffee) -> Sitting {
  sitting = Sitting(body)
  sitting.replace_scheme(usual_scheme)
  sitting.upload_numbered(answers)
  sitting
}

// Expects the trial and the save to be refused alike, and to change nothing.
fn Sitting.refusal_of(self, scheme: Str) -> Reply {
  (ta, paths) = (@course.instructor, ["{@exam}", "{@exam}/scheme"])
  before = paths.map(path => ta.get(path).body)
  (tried, saved) = (@post("scheme/preview", scheme), @put("scheme", scheme))
  expect tried.status() == saved.status() and tried.body == saved.body
  expect paths.map(path => ta.get(path).body) == before
  saved
}

test "a scheme starts empty, is replaced whole, and outlasts a restart" {
  with_server(() => {
    sitting = Sitting(quiz)
    expect sitting.get("scheme").body == no_scheme

    saved = sitting.put("scheme", usual_scheme)
    expect saved.int_at("revision") == 2 and sitting.exam.ends_with(saved.text_at("id"))
    shorter = `{"deductions":{"tested_accents":0.01,"different_words":100.00}}`
    expect sitting.course.head.put("{sitting.exam}/scheme", shorter).int_at("revision") == 3

    kill()
    start([])
    expect sitting.get("scheme").body == shorter
    expect sitting.put("scheme", no_scheme).int_at("revision") == 4
    expect sitting.get("scheme").body == no_scheme
  })
}

test "a scheme has to charge for tested accents, even if no question tests them" {
  key = coffee.replace("true", each("true", "false"))
  with_server(() => {
    sitting = sitting_with_scheme([], key)
    for scheme in [`{"deductions":{"capitals":0}}`, `{"deductions":{"tested_accents":0}}`] {
      refusal = sitting.refusal_of(scheme)
      expect refusal.status() == 409 and refusal.text_at("error") == "accent_ignored"
      expect refusal.text_at("field") == "deductions.tested_accents"
    }
  })
}

test "a scheme with any other name or value is refused" {
  with_server(() => {
    sitting = sitting_with_scheme([])
    for bad in [`50,"grammar":10`, `50,"endings":10`, "-1", "100.01", "12.345", "null", `"half"`] {
      expect sitting.refusal_of(usual_scheme.replace("50", bad)).status() == 400
    }

    for bad in [`{}`, `{"deductions":null}`, `{"deductions":[]}`] {
      expect sitting.refusal_of(bad).status() == 400
    }
  })
}

test "a deduction may be in quotes, as points may" {
  with_server(() => {
    sitting = sitting_with_scheme([])
    sitting.replace_scheme(usual_scheme.replace("50", `"12.5"`))
    expect sitting.get("scheme").json_at("deductions.endings") == "12.50"
    expect sitting.refusal_of(usual_scheme.replace("50", `"101"`)).status() == 400
  })
}

test "nobody outside a course finds its scheme" {
  with_server(() => {
    (exam, outsider) = (sitting_with_scheme([]).exam, sign_up("cy"))
    expect outsider.get("{exam}/scheme").status() == 404
    expect outsider.put("{exam}/scheme", usual_scheme).status() == 404
    expect outsider.post("{exam}/scheme/preview", usual_scheme).status() == 404
  })
}

// The points and the source of each of one question's groups.
fn Sitting.listed_groups(self, question: Int = 0) -> List<Text> {
  (shown, groups) = (@get("groups"), "questions.{question}.groups")
  List.filled_by(shown.int_at("{groups}.size"), i => {
    source = shown.json_at("{groups}.{i}.source").replace(`"`, "")
    "{shown.json_at("{groups}.{i}.points")} {source}"
  })
}

fn two_questions() -> Text {
  coffee.replace("]", `,{"id":"q2","key":"le café noir","points":2,"tests_accents":false}]`)
}

test "a scheme marks a whole exam without any ruling" {
  with_server(() => {
    written = ["Le café noir.", "le cafe noir", "la café noirs", "La cafe noirs."]
    twice = written.map(answer => "{answer}/{answer}")
    sitting = sitting_with_scheme(twice.map(row => row[..]), two_questions())

    expect sitting.earned() == "2.00 1.50 0.50 0.00"
    expect sitting.earned(question: 1) == "2.00 2.00 0.50 0.50"
    expect sitting.listed_groups() == ["2.00 scheme", "1.50 scheme", "0.50 scheme", "0.00 scheme"]
    expect sitting.listed_groups(question: 1)
      == ["2.00 scheme", "2.00 scheme", "0.50 scheme", "0.50 scheme"]
    expect sitting.get("preview").int_at("waiting") == 0
    expect sitting.release().status() == 201
  })
}

test "a kind that isn't listed waits for one ruling, which the scheme takes to other groups" {
  with_server(() => {
    sitting = sitting_with_scheme(["le noir café", "Le noir café.", "le noir cafe"])
    expect sitting.listed_groups() == ["null null", "null null", "null null"]
    expect sitting.release().text_at("error") == "rulings_needed"

    sitting.rule(["q1 word_order 1.5"])
    expect sitting.earned() == "1.50 1.50 1.00"
    expect sitting.listed_groups() == ["1.50 ruling", "1.50 scheme", "1.00 scheme"]

    sitting.replace_scheme(no_scheme)
    expect sitting.earned() == "1.50 null null"
  })
}

test "a group starts from the rulings that fit it" {
  with_server(() => {
    sitting =
      sitting_with_scheme(["Le café noirs.", "la café noirs", "La café noirs.", "la cafe noirs"])
    sitting.rule(["q1 endings 0.25"])
    expect sitting.earned() == "0.25 0.00 0.00 0.00"
    sitting.rule(["q1 endings 2", "q1 articles 1.25"])
    expect sitting.earned() == "2.00 0.25 0.25 0.00"
    sitting.rule(["q1 articles+endings 1.75"])
    expect sitting.earned() == "2.00 1.75 1.75 1.25"
  })
}

test "a tested accent has to cost points, even in a group that's still empty" {
  with_server(() => {
    sitting = sitting_with_scheme([])
    free = ["q1 accents+articles 1.5"]
    var refusals: List<Reply> = [
      sitting.post("rulings/preview", rulings(free)),
      sitting.post("rulings", rulings(free)),
    ]
    expect sitting.listed_groups().is_empty()

    sitting.rule(["q1 accents+articles 1.25"])
    expect sitting.listed_groups() == ["1.25 ruling"]
    refusals.push(sitting.refusal_of(usual_scheme.replace(`"articles":25`, `"articles":50`)))

    sitting.rule(["q1 articles 2", "q1 accents+articles 1.75"])
    refusals.push(sitting.post("rulings", rulings(["q1 articles null"])))
    sitting.rule(["q1 articles null", "q1 accents+articles null"])

    for refusal in refusals {
      expect refusal.text_at("error") == "accent_ignored" and refusal.text_at("field") == "q1"
    }
  })
}

test "a ruling is refused, with the rest, if the scheme takes it to where an accent would be free" {
  with_server(() => {
    sitting = sitting_with_scheme([], two_questions())
    sitting.rule(["q1 accents+capitals+word_order 1"])

    refusal = sitting.post("rulings", rulings(["q2 word_order 1", "q1 word_order 1"]))
    expect refusal.text_at("error") == "accent_ignored" and refusal.text_at("field") == "q1"
    expect sitting.listed_groups(question: 1).is_empty()
  })
}

test "each cost is rounded up, and follows the question's points" {
  with_server(() => {
    written = ["le cafe noir", "la café noir", "la cafe noir"]
    sitting = sitting_with_scheme(written, coffee.replace(":2", ":0.4"))
    sitting.replace_scheme(`{"deductions":{"tested_accents":1,"articles":33.33}}`)
    expect sitting.earned() == "0.39 0.26 0.25"

    // The new key drops this ruling, but keeps the scheme.
    sitting.rule(["q1 articles 0.1"])
    sitting.replace_key(coffee.replace(":2", ":3"))
    expect sitting.earned() == "2.97 2.00 1.97"
  })
}

test "a new scheme is a regrade like any other" {
  with_server(() => {
    sitting = sitting_with_scheme(["la café noir", "le café noirs"])
    expect sitting.earned() == "1.50 1.00" and sitting.release().status() == 201
    released = sitting.get("grades").body
    earlier = sitting.course.instructor.get(sitting.exam).int_at("revision")

    changed = usual_scheme.replace(`"articles":25,"endings":50`, `"articles":75,"endings":25`)
    shown = sitting.post("scheme/preview", changed)
    expect shown.json_at("changes.0.after") == `{"points":0.50,"out_of":2.00,"passed":false}`
    expect shown.json_at("changes.1.after") == `{"points":1.50,"out_of":2.00,"passed":true}`
    expect shown.json_at("needs_approval") == `["s1"]` and not shown.body.contains("revision")
    expect sitting.get("preview").int_at("changes.size") == 0

    expect sitting.put("scheme", changed).int_at("revision") == earlier + 1
    expect sitting.get("grades").body == released
    stale = sitting.course.head.post("{sitting.exam}/releases", release_body(earlier, ["s1"]))
    expect stale.text_at("error") == "stale_preview"
    expect sitting.release().text_at("error") == "approval_needed"
    expect sitting.release(["s1"]).status() == 201
  })
}
