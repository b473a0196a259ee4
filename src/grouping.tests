// Helpers for the tests of how answers are grouped.
import ./answers
import ./differences { compare }
import ./keys
import ./languages { Language }
import ./phrases { Phrase }

// The names of the answer's kinds of difference, with spaces between them.
pub fn group(
  key: Str,
  answer: Str,
  language: Language = :french,
  tests_accents: Bool = false,
) -> Text {
  accepted =
    (keys.expand(key, language) catch _ { panic("a bad key") }).map(text => Phrase(text, language))
  comparison = compare(Phrase(answers.tidy(answer), language), accepted, language, tests_accents)
  comparison.group.map(kind => kind.name).join(" ")
}

// A position in `terms`.
pub type Term = Int where 0 <= it <= 7
pub type KeyPart = required(Term) | optional(Term) | optional_pair(Term, Term) | either(Term, Term)

pub const terms: List<Text> = ["le", "chat", "chats", "noir", "nior", "café", "très", "vite"]

pub fn sentence(words: [Term]) -> Text { words.first_items(5).map(word => terms[word]).join(" ") }

pub fn key_of(word: Term, parts: [KeyPart]) -> Text {
  written = parts.first_items(3).map(part => match part {
    :required(a) => "{terms[a]}"
    :optional(a) => "[{terms[a]}]"
    :optional_pair(a, b) => "[{terms[a]} {terms[b]}]"
    :either(a, b) => "({terms[a]}|{terms[b]})"
  })

  "{written.join(" ")} {terms[word]}"
}

// Each key offers a word that's an article but for its accent. `twin` is that article.
pub table KeyWithTwin | language: Language | twin: Str | key: Str {
  speaks              | :spanish           | "el"      | "(él|ella) habla español"
  opened              | :spanish           | "el"      | "[ella|él] abrió la puerta"
  ate                 | :spanish           | "el"      | "(él|ella) comió el pan"
  spoke               | :spanish           | "el"      | "él habló|habló él|ella habló"
  coffee              | :french            | "la"      | "le café est (ici|là)"
  had_to              | :french            | "du"      | "elle a (dû|pu) payer le thé"
  espresso            | :italian           | "la"      | "il caffè è (qui|là)"
  classes             | :portuguese        | "as"      | "as aulas começam (às|pelas) três"
}

// It's empty for an answer that's accepted.
pub fn KeyWithTwin.group(self, answer: Str) -> Text {
  if keys.expand(@key, @language).has(answer) { "" } else { group(@key, answer, @language, true) }
}
