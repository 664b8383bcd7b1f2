// How the tests ask about a sheet, and the sheets that several of them ask about. Known and wanted
// quantities are written with spaces between them, as in "V=12 R".
import ./answer { Answer, Question }
import ./problem { Problem }
import ./sheet

pub const shaft = "J = pi*d^4/32\ntau = T*d/(2*J)\nth = T*L/(G*J)"
pub const pipe = "A = pi*D^2/4\nQ = A*v\nRe = rho*v*D/mu\nf = 64/Re\ndp = f*L*rho*v^2/(2*D)"

pub fn items(text: Str) -> List<Text> { text.words().map(item => copy item) }

pub fn problem_of(text: Str, known: Str) -> Problem {
  Problem(sheet.parse_sheet(text), items(known))
}

pub fn question(known: Str, wanted: Str) -> Question {
  Question { known: items(known), wanted: items(wanted) }
}

pub fn answered(text: Str, known: Str, wanted: Str) -> Answer {
  answer.answer(text, question(known, wanted))
}

pub fn short_answer(text: Str, known: Str, wanted: Str) -> Text {
  answer.answer(text, Question { ..question(known, wanted), length: :short }).text
}
