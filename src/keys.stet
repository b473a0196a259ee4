// A question's key, which is a pattern such as "(le|un) [petit] chat". Square brackets hold what's
// optional, `|` separates alternatives, and a backslash makes the next character an ordinary one.
import unicode
import ./answers
import ./languages { Language }

pub const max_accepted_answers = 100

pub table KeyError       | message: Literal {
  unbalanced_brackets    | "has a bracket without its partner"
  final_backslash        | "ends with a backslash"
  accepts_a_blank_answer | "accepts an answer that has no words"
  too_many_answers       | "has more than 100 combinations"
}

// Marks where an optional word was left out. It's invisible, so a key's own can be dropped.
const gap = "\u{2063}"

// Returns every answer that the key accepts, tidied.
pub fn expand(key: Str, language: Language) -> List<Text> {
  var parser = Parser { chars: key.char_list() }
  written = parser.alternatives()
  if parser.next() is not none { fail KeyError.unbalanced_brackets }

  accepted = Set.of(written.map(answer => answers.tidy(close_gaps(answer, language)))).keys()
  if not accepted.all(answer => has_a_word(answer)) { fail KeyError.accepts_a_blank_answer }
  accepted
}

// A word that's left out just after "¿" or "l'" takes the space after it along.
fn close_gaps(written: Str, language: Language) -> Text {
  var closed = ""
  for part in written.split_text(gap) {
    (_, trimmed) = unicode.split_prefix_where(part, c => c.is_space() or is_invisible(c))
    closed.add(if joins_next_word(closed, language) { trimmed } else { part })
  }

  closed
}

fn joins_next_word(text: Str, language: Language) -> Bool {
  last = text.char_list().last_where(c => not is_invisible(c)) else return false
  last is '¿' | '¡' or (answers.tidy("{last}") == "'" and language is :french | :italian)
}

fn is_invisible(c: Char) -> Bool { unicode.is_default_ignorable(c) }

fn has_a_word(answer: Str) -> Bool {
  answer.char_list().any(c => unicode.is_letter(c) or unicode.is_digit(c))
}

type Parser { chars: List<Char>, at: Size = 0 }

fn Parser.next(edit self) -> Char? {
  c = try @chars.get(@at)
  @at += 1
  c
}

// Reads up to a closing bracket, or the end of the key.
// allow(may-not-terminate): each level of the recursion reads an opening bracket, and a key is short.
fn Parser.alternatives(edit self) -> List<Text> fails KeyError {
  var found = @sequence()
  while @chars.get(@at) is some('|') {
    @at += 1
    found.append(@sequence())
    if found.size > max_accepted_answers { fail KeyError.too_many_answers }
  }

  found
}

fn Parser.sequence(edit self) -> List<Text> fails KeyError {
  var found: List<Text> = [""]
  while @chars.get(@at) is some(c) and c is not '|' | ')' | ']' {
    @at += 1
    endings: List<Text> = match c {
      '(' => @bracketed(')')
      '[' => or_left_out(@bracketed(']'))
      '\\' => [literal(@next() else fail KeyError.final_backslash)]
      else => [literal(c)]
    }

    found = found.flat_map(start => endings.map(ending => start + ending))
    if found.size > max_accepted_answers { fail KeyError.too_many_answers }
  }

  found
}

fn Parser.bracketed(edit self, closing: Char) -> List<Text> fails KeyError {
  inside = @alternatives()
  if @next() != some(closing) { fail KeyError.unbalanced_brackets }
  inside
}

// In `po'[,]` and `po'[ di]`, no word comes just after the apostrophe, so those leave no gap.
fn or_left_out(take optional: List<Text>) -> List<Text> {
  is_word = optional.any(
    text => has_a_word(text) and text.char_list().first() is some(c) and not c.is_space()
  )
  optional + [if is_word { gap } else { "" }]
}

fn literal(c: Char) -> Text { "{c}".replace(gap, "") }
