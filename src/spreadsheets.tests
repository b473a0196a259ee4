test "a file is read as spreadsheets write it" {
  text = each(
    "student,q1,q2\ns1,\"oui, déjà\",\n",
    "\u{feff}student;q1;q2\r\ns1;oui, déjà;\r\n;;\r\n",
    "\nstudent;q1;q2\ns1;oui, déjà;\n",
    "student\tq1\tq2\ns1\toui, déjà\t",
  )

  [(student, paper)] = read_papers(text) else panic("there's one row")
  expect student == "s1" and paper.answers.keys() == ["q1", "q2"]
  expect paper.answers.values() == ["oui, déjà", ""]
}

test "a file that could be misread is refused" {
  text = each(
    "",
    "s1,oui\ns2,non",
    "student,q1,q1\ns1,a,b",
    "student,q 1\ns1,a",
    "student,q1\ns1,oui, merci",
    "student,q1,q2\ns1,oui",
    "student,q1\ns1,\"oui",
    "student,q1\n,oui",
    "student,q1\ns1,{"a".repeat(501)}",
  )

  expect read_papers(text) fails error.Error { status: 400, .. }
}

test "a file in Latin-1 is refused" {
  expect read_papers(concat(["student,q1\ns1,caf", [0xe9]])) fails error.Error {
    code: "not_utf8",
    ..,
  }
}

test "an answer of several lines doesn't change how the file is read" {
  answer = "je suis\ntu es; il est\nnous sommes; vous êtes\nils sont; elles sont"
  expect read_papers("student,q1\ns1,\"{answer}\"\n")[0].1.answers.values() == [answer]
}

type Piece = Int where 0 <= it <= 7

test "any answers read back as they were written, whatever the separator" (
  drawn: List<List<Piece>>,
) {
  pieces = ["é", "\"", ",", ";", "\t", "|", "\n", "\na;b,c\td|e"]
  written = drawn.map(answer => answer.first_items(20).map(piece => pieces[piece]).join(""))
  separator = each(",", ";", "\t", "|")
  var text = "student{separator}q1\n"
  for at, answer in written {
    text += "s{at}{separator}\"{answer.replace("\"", "\"\"")}\"\n"
  }

  expect read_papers(text).flat_map(((_, paper)) => paper.answers.values()) == written
}
