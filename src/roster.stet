// The class list, which is a CSV file with a column called "id".
import csv

pub type StudentId = Text where not it.is_empty(), "can't be blank"

data Row is csv.Csv { id: StudentId }

pub type RosterError = empty | listed_twice(StudentId)

pub RosterError is Shown {
  fn text(self) -> LogLine {
    match self {
      :empty => "there are no students"
      :listed_twice(student) => "{student} is listed twice"
    }
  }
}

// Returns the ids in the file's order. Spaces around an id are dropped, so that a stray one can't
// change a student's seed.
pub fn parse(text: Str) -> List<StudentId> {
  claim if succeeds { result.size > 0 and result.all_distinct(student => student) }

  students = csv.decode<Row>(text, ',', csv.RecordOptions { trim_cells: true }).map(row => row.id)
  if students.is_empty() { fail RosterError.empty }

  var seen = Set<Text>()
  for student in students {
    if not seen.add(student) { fail RosterError.listed_twice(student) }
  }

  students
}
