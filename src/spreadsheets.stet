// Reads answers from a CSV file whose header is "student" and then the questions' ids.
import csv
import error
import ./exams { Answer, Label, max_questions, max_students, Paper }

pub fn read_papers(bytes: [u8]) -> List<(Label, Paper)> {
  // A wrong guess at another encoding would change the students' accents.
  text = bytes.utf8() else fail error.bad_request("save the file as UTF-8", code: "not_utf8")
  read_rows(text) catch csv.ParseError(e) { fail e.error() }
}

// The one after "student". Later ones may be part of an answer.
fn separator_of(text: Str) -> csv.Separator {
  for byte in text.bytes {
    if byte is ',' | ';' | '\t' | '|' { return byte }
  }

  ','
}

fn read_rows(text: Str) -> List<(Label, Paper)> {
  claim if succeeds { result.size <= max_students }

  var reader = csv.named_reader(text, separator_of(text), max_cells: max_questions + 1)
  error.check(reader.names.first() == some("student"), "the first column has to be called student")
  questions = reader.names[1..].map(name => {
    Label.of(name) else fail error.bad_request("a column's name isn't a question's id")
  })

  var papers = List<(Label, Paper)>()
  while reader.next() {
    if reader.row.all(cell => cell.is_empty()) { continue }  // Spreadsheets leave these at the end.
    if papers.size >= max_students { fail exams.too_many_students() }
    student = Label.of(reader.row[0])
      else fail error.bad_request("line {reader.line} doesn't begin with a student's id")

    var paper = Paper {}
    for at, question in questions {
      paper.answers[question] = Answer.of(reader.row[at + 1])
        else fail error.bad_request("line {reader.line} has an answer of over 500 bytes")
    }

    papers.push((student, paper))
  }

  papers
}
