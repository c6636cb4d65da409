// These tests run the real main on a simulated machine.
import server/scenarios { CommandResult, run_command, write_file }
import ./fixtures { week_3 }

with scenarios

fn with_dealer(story: fn()) {
  assignment = week_3().replace("9999", "99")
  files: [(Str, [u8])] = [("roster", "id\nann\nbo\n"), ("week", assignment)]
  scenarios.run(
    main,
    autostart: false,
    settings: ["COURSE_SECRET=test secret"],
    files: files,
    story,
  )
}

fn refusal(exit_code: u8, message: Str) -> CommandResult {
  CommandResult { exit_code, stderr: "dealer: {message}\n" }
}

fn regraded(student: Str) -> Regrading {
  json.decode<Regrading>(run_command("regrade roster week {student}").stdout)
}

test "a regrade is the same each time, and differs by student and by secret" {
  with_dealer(() => {
    expect regraded("ann") == regraded("ann") and regraded("ann").answers.size == 2
    expect regraded("ann").datasets != regraded("bo").datasets
    other = run_command("COURSE_SECRET=other regrade roster week ann")
    expect json.decode<Regrading>(other.stdout).datasets != regraded("ann").datasets
  })
}

test "a mistake in the input is named" {
  with_dealer(() => {
    expect run_command("regrade roster week anne") == refusal(2, `"anne" isn't in the roster`)
    expect run_command("COURSE_SECRET= regrade roster week ann")
      == refusal(2, "COURSE_SECRET isn't set")
    expect run_command("regrade x week ann") == refusal(2, `"x": no such file or folder`)

    write_file("twice", "id\nann\nann\n")
    expect run_command("regrade twice week ann") == refusal(2, `twice: "ann" is listed twice`)

    write_file("nameless", `{"exercises": []}`)
    expect run_command("regrade roster nameless ann") == refusal(2, `nameless: "name": is needed`)
  })
}

test "a roster in which two students would share a seed is refused" {
  with_dealer(() => {
    write_file("roster", "id\nann\nlkpohdocbemmlbgl\nmkimmneemiadbgop\n")
    run = run_command("regrade roster week ann")
    expect run.exit_code == 2 and run.stderr.contains("would share a seed")
  })
}
