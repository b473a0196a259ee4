// A question's key, which is a pattern such as "(le|un) [petit] chat". Square brackets hold what's
// optional, `|` separates alternatives, and a backslash makes the next character an ordinary one.
import unicode
import ./answers

pub const max_accepted_answers = 100

pub table KeyError       | message: Literal {
  unbalanced_brackets    | "has a bracket without its partner"
  final_backslash        | "ends with a backslash"
  accepts_a_blank_answer | "accepts an answer that has no words"
  too_many_answers       | "has more than 100 combinations"
}

// Returns every answer that the key accepts, tidied.
pub fn expand(key: Str) -> List<Text> {
  var parser = Parser { chars: key.char_list() }
  written = parser.alternatives()
  if parser.next() is not none { fail KeyError.unbalanced_brackets }

  accepted = Set.of(written.map(answer => answers.tidy(answer))).keys()
  if not accepted.all(answer => has_a_word(answer)) { fail KeyError.accepts_a_blank_answer }
  accepted
}

fn has_a_word(answer: Str) -> Bool {
  answer.char_list().any(c => unicode.is_letter(c) or unicode.is_digit(c))
}

type Parser { chars: List<Char>, at: Size = 0 }

fn Parser.next(edit self) -> Char? {
  c = try @chars.get(@at)
  @at += 1
  c
}

// Reads up to a closing bracket, or the end of the key.
// allow(may-not-terminate): each level of the recursion reads an opening bracket, and a key is short.
fn Parser.alternatives(edit self) -> List<Text> fails KeyError {
  var found = @sequence()
  while @chars.get(@at) is some('|') {
    @at += 1
    found.append(@sequence())
    if found.size > max_accepted_answers { fail KeyError.too_many_answers }
  }

  found
}

fn Parser.sequence(edit self) -> List<Text> fails KeyError {
  var found: List<Text> = [""]
  while @chars.get(@at) is some(c) and c is not '|' | ')' | ']' {
    @at += 1
    endings: List<Text> = match c {
      '(' => @bracketed(')')
      '[' => @bracketed(']') + [""]
      '\\' => ["{@next() else fail KeyError.final_backslash}"]
      else => ["{c}"]
    }

    if found.size * endings.size > max_accepted_answers { fail KeyError.too_many_answers }
    found = found.flat_map(start => endings.map(ending => start + ending))
  }

  found
}

fn Parser.bracketed(edit self, closing: Char) -> List<Text> fails KeyError {
  inside = @alternatives()
  if @next() != some(closing) { fail KeyError.unbalanced_brackets }
  inside
}
