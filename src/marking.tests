import json
import ./schemes { Deductions }

// Marks answers to a question that's worth 2 points, with no rulings.
data Marker { language: Language, key: Text, deductions: Text, tests_accents: Bool = true }

// Returns the answer's differences and then its points.
fn Marker.mark(self, answer: Str) -> Text {
  question = Question(@key, @language, 2, @tests_accents)
  scheme = Scheme(json.decode<Deductions>(@deductions))
  verdict = verdict_for(question, scheme, @language, answer)
  kinds = verdict.comparison?.group.map(kind => kind.name).join(" ") else "accepted"
  "{kinds} {json.encode(verdict.points)}"
}

test "a wrong accent in an optional word that's moved earns less than the right one" {
  deductions = `{"articles":10,"word_order":60,"tested_accents":25}`
  key = each("[él] trabaja en Madrid", "él trabaja en Madrid")
  spanish = Marker { language: :spanish, key, deductions }
  expect spanish.mark("trabaja él en Madrid") == "word_order 0.80"
  expect spanish.mark("trabaja el en Madrid") == "accents word_order 0.30"
  expect spanish.mark("el trabaja en Madrid") == "accents 1.50"
  if key.starts_with("[") { expect spanish.mark("trabaja en Madrid") == "accepted 2.00" }

  french = Marker { language: :french, key: "il habite [là] depuis un an", deductions }
  expect french.mark("il habite depuis un an là") == "word_order 0.80"
  expect french.mark("il habite depuis un an la") == "accents word_order 0.30"
}

test "a wrong accent doesn't make half of an optional phrase cheaper" {
  deductions = `{"extra_words":10,"missing_words":60,"tested_accents":25}`
  french = Marker { language: :french, key: "un café [très sucré]", deductions }
  expect french.mark("un café très") == "missing_words 0.80"
  expect french.mark("un café tres") == "accents missing_words 0.30"
}

test "an answer that only leaves out an optional word earns full points" {
  deductions = `{"punctuation":25,"tested_accents":25}`
  spanish = Marker { language: :spanish, key: "¿[tú] hablas español?", deductions }
  expect spanish.mark("¿hablas español?") == "accepted 2.00"
  expect spanish.mark("¿ hablas español?") == "punctuation 1.50"

  // That doesn't cover a word that touches a quotation mark.
  french = Marker { language: :french, key: "«[très] bon»", deductions }
  expect french.mark("«bon»") == "punctuation 1.50"
}

test "moving a phrase is no wrong accent, though the key has a word with and without one" {
  deductions = `{"word_order":0,"accents":25,"tested_accents":75}`
  tests_accents = each(true, false)
  french = Marker { language: :french, key: "il a mangé à la cantine", deductions, tests_accents }
  expect french.mark("à la cantine il a mangé") == "word_order 2.00"
  for wrong in ["a la cantine il a mangé", "a la cantine il à mangé"] {
    expect french.mark(wrong) == "accents word_order {if tests_accents { "0.50" } else { "1.50" }}"
  }

  portuguese = Marker { ..french, language: :portuguese, key: "as aulas começam às oito" }
  expect portuguese.mark("às oito as aulas começam") == "word_order 2.00"
  spanish = Marker { ..french, language: :spanish, key: "el niño habló con él" }
  expect spanish.mark("con él el niño habló") == "word_order 2.00"
}

test "an added article is no wrong accent, wherever it comes" {
  deductions = `{"articles":0,"extra_words":0,"tested_accents":75}`
  spanish = Marker { language: :spanish, key: "él trabaja", deductions }
  for right in ["el lunes él trabaja", "él trabaja el lunes"] {
    expect spanish.mark(right) == "articles extra_words 2.00"
    expect spanish.mark(right.replace("él", "el")) == "accents articles extra_words 0.50"
  }

  french = Marker { language: :french, key: "là-bas", deductions }
  expect french.mark("la maison est là-bas") == "articles extra_words 2.00"
  expect french.mark("la maison est la-bas") == "accents articles extra_words 0.50"
  portuguese = Marker { language: :portuguese, key: "às oito", deductions }
  expect portuguese.mark("as aulas começam às oito") == "articles extra_words 2.00"
}

const costly_articles = `{"articles":60,"extra_words":10,"word_order":60,"tested_accents":25}`

test "a wrong accent doesn't turn an added article into an alternative of the key" {
  key = "{each("(él|ella)", "(ella|él)", "[él|ella]")} habla español"
  spanish = Marker { language: :spanish, key, deductions: costly_articles }
  for subject in ["ella", "él"] {
    expect spanish.mark("{subject} habla el español") == "articles 0.80"
    expect spanish.mark("{subject} habla el espanol") == "accents articles 0.30"
  }

  expect spanish.mark("el habla español") == "accents 1.50"
}

test "a wrong accent doesn't turn a wrong article into an added word" {
  (language, key, right, wrong) = each(
    (Language.spanish, "(él|ella) abrió la puerta", "ella abrió el puerta", "ella abrio el puerta"),
    (Language.french, "le café est (ici|là)", "la café est ici", "la cafe est ici"),
    (Language.italian, "il caffè è (qui|là)", "la caffè è qui", "la caffe è qui"),
  )
  marker = Marker { language, key, deductions: costly_articles }
  expect marker.mark(right) == "articles 0.80"
  expect marker.mark(wrong) == "accents articles 0.30"
}

test "a wrong accent leaves a spare article alone, where the key has that article too" {
  key = "(él|ella) comió el pan"
  spanish = Marker { language: :spanish, key, deductions: costly_articles }
  expect spanish.mark("ella comió el pan el lunes") == "articles extra_words 0.60"
  expect spanish.mark("ella comio el pan el lunes") == "accents articles extra_words 0.10"
}

test "an article stands for an alternative, if the answer has none of the others" {
  key = "{each("[él]", "(él|ella)")} trabaja en Madrid"
  spanish = Marker { language: :spanish, key, deductions: costly_articles }
  expect spanish.mark("trabaja él en Madrid") == "word_order 0.80"
  expect spanish.mark("trabaja el en Madrid") == "accents word_order 0.30"
}

test "a missing space is no wrong accent, whatever alternatives the key has" {
  key = "{each("(él|ella)", "él")} comió el pan"
  spanish = Marker { language: :spanish, key, deductions: costly_articles }
  expect spanish.mark("él comióel pan hoy") == "different_words null"
  for wrong in ["él comioel pan hoy", "el comióel pan hoy"] {
    expect spanish.mark(wrong) == "accents different_words null"
  }
}
