// These tests run the real main on a simulated machine, against a fake course server.
import tasks
import server/scenarios {
  CommandResult, FakeResponse, PeerRequest, Peers, peer_address, run_command, write_file,
}
import ./course { AnswerSheet, Handout }
import ./fixtures { week_3 }

with scenarios

const anns_first_seed: u64 = 16170102308581791916

// `handouts` has the JSON that each student was dealt. A close takes 12 seconds to take effect.
shared type FakeServer {
  handouts: Map<Text, Text> = Map(),
  closes_at: Moment? = none,
  key: Text? = none,
  received: List<Text> = [],
}

fn FakeServer.window_at(self, now: Moment) -> Text {
  closes_at = @closes_at else return "open"
  if now < closes_at { "closing" } else { "closed" }
}

fn FakeServer.schedule_close(edit self, at: Moment) { @closes_at = at }

fn FakeServer.delete_datasets(edit self) { @handouts.clear() }

fn FakeServer.start_over(edit self) { self = FakeServer {} }

fn FakeServer.overwrite(edit self, student: Str, handout: Str) { @handouts[student] = handout }

FakeServer is Peers {
  fn respond(edit self, request: PeerRequest) -> FakeResponse {
    sent = "{request.route} {request.query} {request.header_text} {request.body}"
    @received.push(sent)
    expect not sent.contains("test secret")
    expect not sent.contains("{anns_first_seed}")
    if request.header("authorization") != "Bearer teacher" { return FakeResponse { status: 401 } }

    match request.route {
      ["GET", "assignments", "week-3", "datasets", student] => {
        FakeResponse { body: @handouts.get(student) else return FakeResponse { status: 404 } }
      }
      ["PUT", "assignments", "week-3", "datasets", student] => {
        expect request.header("if-none-match") == "*"  // Nobody's data is ever replaced.
        if @handouts.has(student) { return FakeResponse { status: 412 } }
        @handouts[student] = request.body
        FakeResponse { status: 201 }
      }
      ["GET", "assignments", "week-3", "window"] => {
        FakeResponse { body: json.object().put("state", @window_at(request.at)).finish() }
      }
      ["POST", "assignments", "week-3", "window", "close"] => {
        if @closes_at is none { @closes_at = request.at + 12s }
        FakeResponse { status: 202 }
      }
      ["PUT", "assignments", "week-3", "answer-key"] => {
        expect @window_at(request.at) == "closed"  // No key comes while students can submit.
        @key = request.body
        FakeResponse {}
      }
      else => FakeResponse { status: 404 }
    }
  }
}

with Peers = FakeServer {}

fn with_dealer(story: fn()) {
  assignment = week_3().replace("9999", "99")
  files: [(Str, [u8])] = [("roster", "id\nann\nbo\n"), ("week", assignment)]
  variables: [Str] = [
    "COURSE_SECRET=test secret",
    "COURSE_URL={peer_address("course")}",
    "COURSE_TOKEN=teacher",
  ]
  scenarios.run(main, autostart: false, settings: variables, files: files, story)
}

fn held_datasets(student: Str) -> List<Dataset> {
  json.decode_strict<Handout>(Peers.handouts.get(student) else panic("nothing was dealt")).datasets
}

fn refusal(exit_code: u8, message: Str) -> CommandResult {
  CommandResult { exit_code, stderr: "dealer: {message}\n" }
}

fn regraded(student: Str) -> Regrading {
  json.decode<Regrading>(run_command("regrade roster week {student}").stdout)
}

// ## Regrading

test "a regrade is the same each time, and differs by student and by secret" {
  with_dealer(() => {
    expect regraded("ann") == regraded("ann") and regraded("ann").answers.size == 2
    expect regraded("ann").datasets != regraded("bo").datasets
    other = run_command("COURSE_SECRET=other regrade roster week ann")
    expect json.decode<Regrading>(other.stdout).datasets != regraded("ann").datasets
  })
}

test "a mistake in the input is named" {
  with_dealer(() => {
    expect run_command("regrade roster week anne") == refusal(2, `"anne" isn't in the roster`)
    expect run_command("COURSE_SECRET= regrade roster week ann")
      == refusal(2, "COURSE_SECRET isn't set")
    expect run_command("regrade x week ann") == refusal(2, `"x": no such file or folder`)

    write_file("twice", "id\nann\nann\n")
    expect run_command("regrade twice week ann") == refusal(2, `twice: "ann" is listed twice`)

    write_file("nameless", `{"exercises": []}`)
    expect run_command("regrade roster nameless ann") == refusal(2, `nameless: "name": is needed`)
  })
}

test "a roster in which two students would share a seed is refused" {
  with_dealer(() => {
    write_file("roster", "id\nann\nlkpohdocbemmlbgl\nmkimmneemiadbgop\n")
    run = run_command("regrade roster week ann")
    expect run.exit_code == 2 and run.stderr.contains("would share a seed")
  })
}

// ## Dealing

test "each student is dealt what a regrade shows, and only once" {
  with_dealer(() => {
    expect run_command("deal roster week")
      == CommandResult { stdout: "Dealt week-3: 2 new, 0 already dealt.\n" }

    write_file("roster", "id\ncy\nbo\nann\n")
    expect run_command("deal roster week").stdout == "Dealt week-3: 1 new, 2 already dealt.\n"
    for student in ["ann", "bo", "cy"] {
      expect held_datasets(student) == regraded(student).datasets
    }
  })
}

test "nobody is dealt after the secret or a template has changed" {
  with_dealer(() => {
    expect run_command("deal roster week").exit_code == 0
    write_file("roster", "id\ncy\nann\n")
    write_file("changed", week_3())
    expect run_command(each("COURSE_SECRET=other deal roster week", "deal roster changed"))
      == refusal(4, `"ann" was dealt other data, so the secret or a template has changed`)
    expect Peers.handouts.size == 2
  })
}

test "nobody is dealt if two students would get the same data" {
  with_dealer(() => {
    var ids = "id\n"
    for n in 0..20 { ids.add("s{n}\n") }
    write_file("roster", ids)
    write_file("week", week_3().replace(`"size": 8`, `"size": 2`).replace("5.5", "0.01"))
    run = run_command("deal roster week")
    expect run.exit_code == 2 and run.stderr.contains("the same data for exercise 2")
    expect Peers.handouts.is_empty()
  })
}

test "an odd id stays in its own place on the server" {
  with_dealer(() => {
    write_file("roster", "id\n..\n../answer-key\nzoë b?#\n")
    expect run_command("deal roster week").exit_code == 0 and Peers.handouts.size == 3
    expect held_datasets("zoë b?#") == regraded("'zoë b?#'").datasets
  })
}

test "a missing setting or a refused token is reported" {
  with_dealer(() => {
    expect run_command("COURSE_URL= deal roster week").exit_code == 2
    run = run_command("COURSE_TOKEN=student deal roster week")
    expect run.exit_code == 3 and run.stderr.contains("401")
  })
}

test "whatever fails, dealing again finishes the job" {
  with_dealer(() => {
    run = simulate(() => run_command("deal roster week"))
    if run.exit_code == 0 { expect Peers.handouts.size == 2 }

    expect run_command("deal roster week").exit_code == 0
    for student in ["ann", "bo"] { expect held_datasets(student) == regraded(student).datasets }
  })
}

test "of two deals at once with different secrets, only one whose data was kept succeeds" {
  with_dealer(() => {
    secrets = ["COURSE_SECRET=one", "COURSE_SECRET=two"]
    runs = simulate(
      only: [],
      () => tasks.map(secrets, secret => run_command("{secret} deal roster week")),
    )
    for i, secret in secrets {
      were_kept = ["ann", "bo"].all(student => {
        shown = run_command("{secret} regrade roster week {student}").stdout
        Peers.handouts.has(student)
          and held_datasets(student) == json.decode<Regrading>(shown).datasets
      })

      expect runs[i].exit_code == if were_kept { 0 } else { 4 }
    }
  })
}

// ## Publishing

fn after_dealing(story: fn()) {
  with_dealer(() => {
    expect run_command("deal roster week").exit_code == 0
    story()
  })
}

fn expect_whole_key() {
  key = json.parse(Peers.key else panic("no key was published"))
  expect key.at("students").decode<List<AnswerSheet>>()
    == ["ann", "bo"].map(student => AnswerSheet { student, answers: regraded(student).answers })
}

test "an open window is left open, and gets no key" {
  after_dealing(() => {
    expect run_command(each("publish roster week", "publish roster week --wait 1m"))
      == refusal(1, "the window is still open, so the key wasn't sent")
    expect Peers.closes_at is none and Peers.key is none
  })
}

test "--close closes the window, and publishes the answers that a regrade shows" {
  after_dealing(() => {
    expect run_command("publish roster week --close")
      == CommandResult { stdout: "Published the key to week-3 for 2 students.\n" }
    expect_whole_key()
  })
}

test "--wait publishes once the window has closed by itself" {
  after_dealing(() => {
    Peers.schedule_close(Clock.now() + 2m)
    expect run_command("publish roster week --wait 1m")
      == refusal(1, "the window is still closing, so the key wasn't sent")
    expect run_command("publish roster week --wait 5m").exit_code == 0
    expect_whole_key()
  })
}

test "the window isn't closed for a key that wouldn't match what was dealt" {
  after_dealing(() => {
    expect run_command("COURSE_SECRET=other publish roster week --close").exit_code == 4

    write_file("roster", "id\nann\nbo\ncy\n")
    expect run_command("publish roster week --close")
      == refusal(4, `"cy" hasn't been dealt, so run deal first`)
    expect Peers.closes_at is none and Peers.key is none
  })
}

test "no key is sent if anything that the last student holds has been altered" {
  after_dealing(() => {
    held = Peers.handouts.get("bo") else panic("bo was dealt")
    anns = Peers.handouts.get("ann") else panic("ann was dealt")
    :bootstrap(group) = held_datasets("bo")[1].data else panic("exercise 2 is a bootstrap")
    value = group.sample.values[7]
    (altered, exit_code) = each(
      (held.replace("{value}]", "{value + 0.01}]"), 4),
      (held.replace(`"resamples":99`, `"resamples":98`), 4),
      (anns.replace(`"ann"`, `"bo"`), 4),
      (held.replace("{value}]", "{value}1]"), 3),  // A third decimal place isn't rounded away.
    )
    Peers.overwrite("bo", altered)
    expect run_command("publish roster week --close").exit_code == exit_code
    expect Peers.closes_at is none and Peers.key is none
  })
}

test "no key is sent for data that was deleted, or dealt again, while publish was waiting" {
  after_dealing(() => {
    is_dealt_again = each(true, false)
    Peers.schedule_close(Clock.now() + 1m)
    (run, _) = tasks.all(
      () => run_command("publish roster week --wait 2m"),
      () => {
        _ = tasks.sleep(30s)
        Peers.delete_datasets()
        if is_dealt_again {
          expect run_command("COURSE_SECRET=other deal roster week").exit_code == 0
        }
      },
    )
    expect run.exit_code == 4 and Peers.key is none
  })
}

test "whatever fails, the key never comes early, and publishing again finishes the job" {
  after_dealing(() => {
    wait = each("1m", "5s")  // The close takes longer than the second.
    run = simulate(() => run_command("publish roster week --close --wait {wait}"))
    if run.exit_code == 0 { expect_whole_key() }
    if run.exit_code == 1 { expect Peers.key is none }

    expect run_command("publish roster week --close").exit_code == 0
    expect_whole_key()
  })
}

test "two teachers can publish at once" {
  after_dealing(() => {
    runs =
      simulate(only: [], () => tasks.map_index(2, _ => run_command("publish roster week --close")))
    expect runs.all(run => run.exit_code == 0)
    expect_whole_key()
  })
}

// ## The secret

const punctuation = ascii_set(" \r\n\":,/[]\{\}")

// Drops each number that's as short as a value or an answer. A seed is far longer.
fn outline(text: Str) -> Text {
  text.split_in(punctuation).filter(word => word.size > 8 or word.to_float() is none).join(" ")
}

// Outlines all that's printed and sent in a course, including its refusals.
fn course_outline(secret: Str) -> List<Text> {
  Peers.start_over()
  commands = [
    ("publish roster week", 4),
    ("deal roster week", 0),
    ("deal roster changed", 4),
    ("regrade roster week ann", 0),
    ("regrade roster week nobody", 2),
    ("publish roster week", 1),
    ("publish roster week --close", 0),
  ]
  printed = commands.map(((command, exit_code)) => {
    run = run_command("COURSE_SECRET={secret} {command}")
    expect run.exit_code == exit_code
    outline(run.stdout + run.stderr)
  })

  printed + Peers.received.map(request => outline(request)).sorted()
}

test "the secret changes nothing that's sent or printed, apart from the values and the answers" {
  with_dealer(() => {
    write_file("changed", week_3())
    expect course_outline("apple") == course_outline("banana")
  })
}
