// The class list, which is a CSV file with a column called "id".
import csv
import unicode

pub type StudentId = Text where not it.is_blank(), "can't be blank"

data Row is csv.Csv { id: StudentId }

pub type RosterError = empty | listed_twice(StudentId)

pub RosterError is Shown {
  fn text(self) -> LogLine {
    match self {
      :empty => "there are no students"
      :listed_twice(student) => "{student} is listed twice"
    }
  }
}

// Returns the ids in the file's order. Spaces around an id are dropped, so that a stray one can't
// change a student's seed.
pub fn parse(text: Str) -> List<StudentId> {
  claim if succeeds { result.size > 0 and result.all_distinct(student => student) }

  rows = csv.decode<Row>(text, ',', csv.RecordOptions { trim_cells: true })
  students = rows.map(row => without_spaces(row.id))
  if students.is_empty() { fail RosterError.empty }

  var seen = Set<Text>()
  for student in students {
    if not seen.add(student) { fail RosterError.listed_twice(student) }
  }

  students
}

// `trim_cells` only knows ASCII, and an id that was pasted may have a no-break or zero-width space.
fn without_spaces(id: StudentId) -> StudentId {
  StudentId(unicode.trim_where(id, char => "{char}".is_blank()))
}
