// dealer deal ROSTER ASSIGNMENT
// dealer publish ROSTER ASSIGNMENT [--close] [--wait DURATION]
// dealer regrade ROSTER ASSIGNMENT STUDENT
//
// COURSE_SECRET is the secret that every seed comes from. COURSE_URL says where the course server
// is, and COURSE_TOKEN is the teacher's token for it.
import cli
import client
import io
import json { Json }
import settings
import web
import ./answers { Answer }
import ./course { Course }
import ./course_server { Server }
import ./datasets { Dataset }
import ./dealing
import ./publishing
import ./roster { StudentId }
import ./stops { stop }
import ./templates

// The key is only sent if the server's latest word was that this assignment's window is closed.
claim before Server.put_key(server, _) {
  last Server.window(asked) returned :closed
    and identical(asked, server)
    and last load returned class
    and server.assignment == web.path_safe(class.assignment.name)
}

// A key is only sent by `publish`, whose claims are then about the course that was loaded.
claim never uses Server.put_key except [publishing.publish]

claim before publishing.publish(_, class, _, _) {
  last load returned loaded and identical(loaded, class)
}

// Likewise, datasets are only posted by `deal`, and below the assignment that they're for.
claim never uses Server.add_handout except [dealing.deal]

claim before dealing.deal(server, class) {
  last load returned loaded
    and identical(loaded, class)
    and server.assignment == web.path_safe(class.assignment.name)
}

// Only this assignment's window is ever closed, and only if the command line says --close.
claim before Server.request_close(server) {
  any cli.read<Command>(_, _, _, _, _) returned :publish(options) { options.close }
    and last load returned class
    and server.assignment == web.path_safe(class.assignment.name)
}

// Nothing else reaches the network, and only these two commands work out any answers.
claim never uses network except [
  Server.handout,
  Server.add_handout,
  Server.window,
  Server.request_close,
  Server.put_key,
]

claim never uses answers.solve except [publishing.publish, regrade]

// Deals resampling exercises that differ for each student.
type Command =
  | deal(Deal)        // post each student's datasets to the course server
  | publish(Publish)  // publish the answer key, if the submission window is closed
  | regrade(Regrade)  // print one student's datasets and answers, without calling the server

data Deal { roster: cli.File, assignment: cli.File }

data Publish {
  roster: cli.File,
  assignment: cli.File,
  close: Bool,      // ask the server to close the window first
  wait: Duration?,  // how long to wait for it to be closed (default: 1m with --close, or else 0s)
}

data Regrade { roster: cli.File, assignment: cli.File, student: StudentId }

Command is cli.Cli

Deal is cli.Cli { roster as "ROSTER", assignment as "ASSIGNMENT" }

Publish is cli.Cli { roster as "ROSTER", assignment as "ASSIGNMENT" }

Regrade is cli.Cli {
  roster as "ROSTER", assignment as "ASSIGNMENT", student as "STUDENT"
}

fn read_input(file: cli.File) -> Text {
  io.read_text(file.path()) catch e { fail stop(:bad_input, "{e}") }
}

fn load(roster_file: cli.File, assignment_file: cli.File) -> Course {
  claim if succeeds {
    last roster.parse returned students
      and result.students == students
      and last templates.parse returned assignment
      and result.assignment == assignment
  }

  secret = settings.secret("COURSE_SECRET") else fail stop(:bad_input, "COURSE_SECRET isn't set")
  roster_text = read_input(roster_file)
  assignment_text = read_input(assignment_file)
  students = roster.parse(roster_text) catch e { fail stop(:bad_input, "{roster_file}: {e}") }
  assignment = templates.parse(assignment_text) catch e {
    fail stop(:bad_input, "{assignment_file}: {e}")
  }

  Course(secret, students, assignment) catch e { fail stop(:bad_input, "{roster_file}: {e}") }
}

fn connect(class: Course) -> Server {
  api = web.from_env(url: "COURSE_URL", bearer: "COURSE_TOKEN") catch e {
    fail stop(:bad_input, "{e}")
  }

  Server(api, class.assignment.name)
}

fn deal(class: Course) {
  added = dealing.deal(connect(class), class)
  Console.print(
    "Dealt {class.assignment.name}: {added} new, {class.students.size - added} already dealt."
  )
}

fn publish(class: Course, options: Publish) {
  wait = options.wait else if options.close { 1m } else { 0s }
  publishing.publish(connect(class), class, options.close, wait)
  students = class.students.size.with_noun("student", "students")
  Console.print("Published the key to {class.assignment.name} for {students}.")
}

data Regrading is Json { student: StudentId, datasets: List<Dataset>, answers: List<Answer> }

fn regrade(class: Course, student: StudentId) {
  // Any id has a seed, so a mistyped one would otherwise get plausible answers.
  if not class.students.has(student) { fail stop(:bad_input, "{student} isn't in the roster") }

  handout = class.handout(student)
  regrading = Regrading {
    student,
    datasets: handout.datasets,
    answers: class.solve(handout).answers,
  }

  Console.print(json.pretty(json.encode(regrading)))
}

fn run(command: Command) {
  match command {
    :deal(options) => deal(load(options.roster, options.assignment))
    :publish(options) => publish(load(options.roster, options.assignment), options)
    :regrade(options) => regrade(load(options.roster, options.assignment), options.student)
  }
}

fn main() -> u8 {
  command = cli.read<Command>("dealer") catch e { return cli.report(e) }

  // The dealer reports each failed call itself.
  with Http = client.new_pool(quiet: true) {
    run(command) catch e { return io.report(e.reason.exit_code, "dealer: {e.message}") }
  }

  0
}
