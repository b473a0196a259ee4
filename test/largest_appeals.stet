// Releases the largest exam, and then regrades it by an appeal from every student.
import json { Json }
import web
import ./largest_exam { check_history, Made, release, save_scheme, start, stop, students }

type Points = Decimal(2)
data Appeal is Json { student: Text, question: Text, points: Points }
data Appeals is Json { appeals: List<Appeal> }

// New answers to q1, which all differ in nothing but accents. The last word isn't the key's.
fn variants_csv() -> Text {
  var text = "student,q1\n"
  for i in 0..students {
    subject = if i % 2 == 0 { "élève" } else { "eleve" }
    word = i.to_radix(2, 10).replace("0", "o").replace("1", "ô")
    text += "s{i},un {subject} prend une pomme dans le jardin {word}\n"
  }

  text
}

// Returns the status of the reply to an appeal for the last student, who has a wrong accent in q1.
fn try_appeal(api: web.Client, course: Str, exam: Str, points: Points) -> Int {
  body = json.encode(Appeal { student: "s{students - 1}", question: "q1", points })
  call = web.Request { method: "POST", body: :json(body) }
  :response(reply) = api.send("/courses/{course}/exams/{exam}/appeals", call) else panic("no reply")
  reply.status
}

fn main() {
  server = start()
  (api, course, exam) = largest_exam.create()
  save_scheme(api, course, exam)
  release(api, course, exam)

  // Everyone appeals one answer. Only those with the right accents may have full points for it.
  appeals = List.filled_by(students, i => {
    Appeal { student: "s{i}", question: "q0", points: if i % 2 == 0 { 2 } else { 1.99 } }
  })

  for appeal in appeals {
    _ = api.post_json<Made>("/courses/{course}/exams/{exam}/appeals", json.encode(appeal))
  }

  listed = api.get_json<Appeals>("/courses/{course}/exams/{exam}/appeals").appeals
  if listed != appeals.sorted_by(appeal => appeal.student) { panic("each appeal should be listed") }

  // An appeal is weighed against the whole class, in which the right accents earn 1.
  _ = api.post(
    "/courses/{course}/exams/{exam}/responses.csv",
    :bytes("text/csv", variants_csv().into_bytes()),
  )
  if try_appeal(api, course, exam, 1) != 409 { panic("a wrong accent shouldn't earn as much") }
  if try_appeal(api, course, exam, 0.99) != 200 { panic("a wrong accent may earn less") }
  release(api, course, exam)

  check_history(api, course, exam, approvals: [0, 0])
  stop(server)
}
