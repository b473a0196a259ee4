// An exam's marking scheme, which says what each kind of difference costs on every question.
import server/store
import ./differences { Kind }
import ./exams { Percent }
import ./questions { Hundredths, Points, Question }

// What a deduction is for. `:kind(:accents)` only covers the questions that don't test accents.
pub type Fault = kind(Kind) | tested_accents

pub Fault is Shown, FromText {
  misfit = "must be a kind of difference, or tested_accents"

  fn text(self) -> Text {
    match self {
      :kind(kind) => kind.name
      :tested_accents => "tested_accents"
    }
  }

  fn read(text: Str) -> Fault? {
    if text == "tested_accents" { :tested_accents } else { :kind(try Kind.from_name(text)) }
  }
}

// Each is a percent of a question's full points.
pub type Deductions = Map<Fault, Percent>

pub type Scheme { pub readonly deductions: Deductions }
  // This holds whatever the questions are, since a new key may begin to test accents.
  claim @deductions.is_empty() or (@deductions.get(:tested_accents) else 0) > 0

pub Scheme is store.Row

pub data FreeAccents {}

pub fn Scheme.new(deductions: Deductions) -> Scheme {
  if not deductions.is_empty() and (deductions.get(:tested_accents) else 0) == 0 {
    fail FreeAccents {}
  }

  Scheme { deductions }
}

pub fn Scheme.empty() -> Scheme { Scheme { deductions: Map() } }

// Returns none if the scheme doesn't list the kind, for such a question.
fn Scheme.cost(self, question: Question, kind: Kind) -> Points? {
  fault: Fault = if kind is :accents and question.tests_accents {
    :tested_accents
  } else {
    :kind(kind)
  }

  percent = try @deductions.get(fault)

  // A unit is a hundredth, of a point or of a percent.
  Hundredths.units((question.points.units * percent.units).ceil_div(100 * 100))
}
