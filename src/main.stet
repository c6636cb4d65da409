// dealer regrade ROSTER ASSIGNMENT STUDENT
//
// COURSE_SECRET is the secret that every seed comes from.
import cli
import io
import json { Json }
import settings
import ./answers { Answer }
import ./course { Course }
import ./datasets { Dataset }
import ./roster { StudentId }
import ./templates

// Deals resampling exercises that differ for each student.
type Command =
  | regrade(Regrade)  // print one student's datasets and answers, without calling the server

data Regrade { roster: cli.File, assignment: cli.File, student: StudentId }

Command is cli.Cli

Regrade is cli.Cli {
  roster as "ROSTER", assignment as "ASSIGNMENT", student as "STUDENT"
}

// Why a command stopped, and what to tell the user.
data Stop { reason: Reason, message: LogLine }

table Reason | exit_code: u8 {
  bad_input  | 2
}

fn bad_input(take message: LogLine) -> Stop { Stop { reason: :bad_input, message } }

fn read_input(file: cli.File) -> Text {
  io.read_text(file.path()) catch e { fail bad_input("{e}") }
}

fn load(roster_file: cli.File, assignment_file: cli.File) -> Course {
  secret = settings.secret("COURSE_SECRET") else fail bad_input("COURSE_SECRET isn't set")
  roster_text = read_input(roster_file)
  assignment_text = read_input(assignment_file)
  students = roster.parse(roster_text) catch e { fail bad_input("{roster_file}: {e}") }
  assignment = templates.parse(assignment_text) catch e { fail bad_input("{assignment_file}: {e}") }
  Course(secret.expose(), students, assignment) catch e { fail bad_input("{roster_file}: {e}") }
}

data Regrading is Json { student: StudentId, datasets: List<Dataset>, answers: List<Answer> }

fn regrade(class: Course, student: StudentId) {
  // Any id has a seed, so a mistyped one would otherwise get plausible answers.
  if not class.students.has(student) { fail bad_input("{student} isn't in the roster") }

  handout = class.handout(student)
  regrading = Regrading {
    student,
    datasets: handout.datasets,
    answers: class.solve(handout).answers,
  }

  Console.print(json.pretty(json.encode(regrading)))
}

fn run(command: Command) {
  match command {
    :regrade(options) => regrade(load(options.roster, options.assignment), options.student)
  }
}

fn main() -> u8 {
  command = cli.read<Command>("dealer") catch e { return cli.report(e) }
  run(command) catch stop {
    return io.report(stop.reason.exit_code, "dealer: {stop.message}")
  }

  0
}
