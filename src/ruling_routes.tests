import server/scenarios
import ./scenes { one_question, quiz, rulings, Sitting, with_server }

with scenarios

test "unmatched answers are grouped, with the largest group first" {
  with_server(() => {
    sitting = Sitting(quiz)
    rows = ["a/élèves", "b/un eleve", "c/elève", "d/ ele\u{300}ve ", "e/élève", "f/ ", "g"]
    sitting.upload(rows)

    shown = sitting.get("groups")
    expect shown.int_at("questions.0.accepted") == 1 and shown.int_at("questions.0.blank") == 2
    expect shown.int_at("questions.0.groups.size") == 2
    expect shown.json_at("questions.0.groups.0")
      == `{"differences":["accents"],"points":null,"source":null,`
        + `"students":3,"answers":[{"answer":"elève","nearest":"élève","students":["c","d"]},`
        + `{"answer":"un eleve","nearest":"un élève","students":["b"]}]}`
    expect shown.json_at("questions.0.groups.1.differences") == `["endings"]`
  })
}

test "near misses share a ruling, with or without an optional word" {
  with_server(() => {
    sitting = Sitting(one_question("spanish", "[yo] tengo veinte años"))
    rows = [
      "a/yo tengo veinte años hoy",
      "b/tengo veinte años hoy",
      "c/soy veinte años",
      "d/tengo treinta años",
    ]
    sitting.upload(rows)
    sitting.rule(["q1 extra_words 1.5", "q1 different_words 0"])

    shown = sitting.get("groups")
    expect shown.json_at("questions.0.groups.0.differences") == `["extra_words"]`
    expect shown.text_at("questions.0.groups.0.answers.1.nearest") == "tengo veinte años"

    expect sitting.get("preview").int_at("waiting") == 0
    expect sitting.earned() == "1.50 1.50 0.00 0.00"
  })
}

test "an added word earns the same with or without its accent, and a word of the key doesn't" {
  with_server(() => {
    sitting = Sitting(one_question("spanish", "el niño habló"))
    rows = ["a/el niño habló también", "b/el niño habló tambien", "c/el nino habló también"]
    sitting.upload(rows)

    equal = rulings(["q1 extra_words 2", "q1 accents+extra_words 2"])
    expect sitting.post("rulings", equal).text_at("error") == "accent_ignored"

    sitting.rule(["q1 extra_words 2", "q1 accents+extra_words 1"])
    expect sitting.earned() == "2.00 2.00 1.00"
  })
}

test "a ruling covers its group on one question, even before the group has answers" {
  with_server(() => {
    sitting = Sitting(quiz)
    sitting.rule(["q2 articles+accents 1.5"])
    expect sitting.get("groups").int_at("questions.1.groups.0.students") == 0

    sitting.upload(["a/le eleve/la cafe"])
    shown = sitting.get("groups")
    expect shown.json_at("questions.0.groups.0.points") == "null"
    expect shown.json_at("questions.1.groups.0.points") == "1.50"
    expect shown.int_at("questions.1.groups.0.students") == 1

    sitting.rule(["q2 accents+articles null"])
    expect sitting.get("groups").json_at("questions.1.groups.0.points") == "null"
  })
}

test "if one ruling is refused, none is saved" {
  with_server(() => {
    sitting = Sitting(quiz)
    for (bad, status) in [
      ("q1 accents 2", 409),
      ("q3 endings 1.01", 409),
      ("q3 endings -1", 400),
      ("q3 handwriting 1", 400),
      ("q9 endings 1", 400),
      ("q2 accents 1", 400),
    ] {
      expect sitting.post("rulings", rulings(["q2 accents 2", bad])).status() == status
    }

    good = rulings(["q2 accents 2"])
    expect sitting.post("rulings", good.replace(`,"points":2`, "")).status() == 400
    expect sitting.post("rulings", good.replace(`"accents"`, "")).status() == 400
    expect sitting.get("groups").int_at("questions.1.groups.size") == 0
  })
}

test "trying a ruling out shows just the grades that it affects, and saves nothing" {
  with_server(() => {
    sitting = Sitting(quiz)
    sitting.upload(["a/élève/le cafe", "b/élève/le café", "c/eleve"])

    shown = sitting.post("rulings/preview", rulings(["q2 accents 1"]))
    expect shown.int_at("passes_before") == 1 and shown.int_at("passes_after") == 2
    expect shown.int_at("waiting") == 1
    expect shown.json_at("changes")
      == `[{"student":"a",`
        + `"before":{"points":2.00,"out_of":5.00,"passed":false},`
        + `"after":{"points":3.00,"out_of":5.00,"passed":true},"marks":[{"question":"q2",`
        + `"before":{"answer":"le cafe","points":null},"after":{"answer":"le cafe","points":1.00}}]}]`

    expect sitting.get("groups").json_at("questions.1.groups.0.points") == "null"
    expect sitting.post("rulings/preview", rulings(["q1 accents 2"])).status() == 409
  })
}

test "the groups of a large exam are tried out and ruled on together" {
  with_server(() => {
    questions = List.filled_by(50, i => "q{i}")
    keys = questions.map(id => `{"id":"` + id + `","key":"a","points":1,"tests_accents":true}`)
    large =
      `{"title":"Final","language":"french","pass_percent":50,"questions":[` + "{keys.join(",")}]}"
    sitting = Sitting(large)

    kinds = Kind.all.map(kind => kind.name)
    groups = kinds[..3].flat_map(first => kinds[3..].map(second => "{first}+{second}"))
    rows = questions.flat_map(id => groups.map(group => "{id} {group} 0"))
    body = rulings(rows.map(row => row[..]))
    expect sitting.post("rulings/preview", body).status() == 200
    expect sitting.post("rulings", body).status() == 200
    expect sitting.get("groups").int_at("questions.49.groups.size") == 21
  })
}
