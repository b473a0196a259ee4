test "a key has optional words and alternatives" {
  expect expand("(le|un) [petit] chat", :french)
    == ["le petit chat", "le chat", "un petit chat", "un chat"]
  expect expand("oui | si", :french) == ["oui", "si"]
  expect expand("[le|un] chat [noir].", :french).has("chat.")
}

test "brackets may be inside a word, or inside each other" {
  expect expand("ami[e]", :french) == ["amie", "ami"]
  expect expand("(l'|cette )école", :french) == ["l'école", "cette école"]
  expect expand("[[très] bon] vin", :french) == ["très bon vin", "bon vin", "vin"]
}

test "an optional word just after an opening mark or an elision is left out with its space" {
  expect expand("¿[tú] hablas español?", :spanish) == ["¿tú hablas español?", "¿hablas español?"]
  expect expand("¡[muy] bien!", :spanish) == ["¡muy bien!", "¡bien!"]
  expect expand("¿[tú] [no] hablas?", :spanish)
    == ["¿tú no hablas?", "¿tú hablas?", "¿no hablas?", "¿hablas?"]
  expect expand(each("l'[ancienne] école", "l\u{2019}[ancienne]\u{a0} école"), :french)
    == ["l'ancienne école", "l'école"]
  expect expand("(l'|cette )[[très] ancienne] école", :french).has("l'école")
  expect expand("l'[antica] università", :italian) == ["l'antica università", "l'università"]
}

test "any other space after an opening mark or an apostrophe is kept" {
  expect expand("un po' [di] pane", :italian) == ["un po' di pane", "un po' pane"]
  expect expand("un po'[,] grazie", :italian) == ["un po', grazie", "un po' grazie"]
  expect expand("un po'[ di] pane", :italian) == ["un po' di pane", "un po' pane"]
  expect expand("James'[s] book", :english) == ["James's book", "James' book"]
  expect expand("¿ [tú] hablas?", :spanish) == ["¿ tú hablas?", "¿ hablas?"]
  expect expand("l'\u{2063} école", :french) == ["l' école"]
}

table Token | text: Str | is_optional: Bool | joins_next: Bool {
  word      | "vino"    | false             | false
  optional  | "muy"     | true              | false
  phrase    | "tú no"   | true              | false
  question  | "¿"       | false             | true
  cry       | "¡"       | false             | true
  elision   | "l'"      | false             | true
}

fn write(tokens: [Token], in_key: Bool) -> Text {
  written = tokens.map(token => {
    text = if in_key and token.is_optional { "[{token.text}]" } else { "{token.text}" }
    if token.joins_next { text } else { "{text} " }
  })

  "{written.join("")}fin"
}

test "a key accepts its sentence as it's written with any optional words left out, and no other" (
  drawn: List<Token>,
  language: Language,
) {
  elides = language is :french | :italian
  tokens = drawn.filter(token => elides or token is not :elision).first_items(6)
  var sentences: List<List<Token>> = [[]]
  for token in tokens {
    longer = sentences.map(sentence => sentence + [token])
    sentences = if token.is_optional { longer + sentences } else { longer }
  }

  expect Set.of(expand(write(tokens, in_key: true), language))
    == Set.of(sentences.map(sentence => write(sentence, in_key: false)))
}

test "an optional word that touches a quotation mark needs its space inside the brackets" {
  expect expand("«[très] bon»", :french) == ["«très bon»", "« bon»"]
  expect expand("«[très ]bon[ marché]»", :french)
    == ["«très bon marché»", "«très bon»", "«bon marché»", "«bon»"]
}

test "a backslash makes a character ordinary" {
  expect expand(`a \(b\|c\) \\`, :french) == [`a (b|c) \`]
  expect expand(`a\`, :french) fails :final_backslash
}

test "an answer that a key gives twice is listed once" { expect expand("a|a| a", :french) == ["a"] }

test "a key with unbalanced brackets is refused" {
  expect expand(each("(a", "a)", "[a", "a]", "(a]", "[(a])"), :french) fails :unbalanced_brackets
}

test "a key can't accept a blank answer" {
  expect expand(each("", " ", "[a]", "a|", "(a|)."), :french) fails :accepts_a_blank_answer
}

test "a key accepts at most 100 answers" {
  digit = "(0|1|2|3|4|5|6|7|8|9)"
  expect expand(digit.repeat(2), :french).size == 100
  expect expand("{digit.repeat(2)}|x", :french) fails :too_many_answers
  expect expand("[a]".repeat(100), :french) fails :too_many_answers
}

type Piece = Int where 0 <= it <= 8

test "whatever a key accepts is tidy and not blank" (pieces: List<Piece>) {
  key = pieces.map(piece => ["(", ")", "[", "]", "|", " ", "a", "e\u{301}", `\`][piece]).join("")
  accepted = expand(key, :french) catch _ { return }
  expect 1 <= accepted.size <= 100
  expect accepted.all(answer => answer != "" and answer == answers.tidy(answer))
}

type Letter = a | b | bar
type Pattern = plain(Letter) | optional(Pattern) | either(Pattern, Pattern) | both(Pattern, Pattern)

fn Pattern.key(self) -> Text {
  match self {
    :plain(letter) => ["a", "é", `\|`][Int(letter)]
    :optional(inner) => "[{inner.key()}]"
    :either(first, second) => "({first.key()}|{second.key()})"
    :both(first, second) => first.key() + second.key()
  }
}

// Lists an answer once for each combination that gives it.
fn Pattern.answers(self) -> List<Text> {
  match self {
    :plain(letter) => [["a", "é", "|"][Int(letter)]]
    :optional(inner) => inner.answers() + [""]
    :either(first, second) => first.answers() + second.answers()
    :both(first, second) => first.answers().flat_map(a => second.answers().map(b => a + b))
  }
}

test "a key accepts just what its pattern stands for, however it's nested" (pattern: Pattern) {
  (key, expected) = ("x{pattern.key()}", pattern.answers().map(answer => "x{answer}"))
  if expected.size > 100 {
    expect expand(key, :french) fails :too_many_answers
  } else {
    expect Set.of(expand(key, :french)) == Set.of(expected)
  }
}
