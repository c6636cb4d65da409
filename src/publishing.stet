// Publishes the answer key, once the course server says that the submission window is closed.
import cores
import tasks
import ./course { AnswerSheet, Course, Handout }
import ./course_server { Server }
import ./dealing
import ./stops { stop }

const poll_interval = 5s

pub fn publish(server: Server, class: Course, should_close: Bool, wait: Duration) {
  claim if not should_close { Server.request_close never called }
  claim if succeeds { Server.put_key returned _ }
  claim Server.put_key.calls.size <= 1
  claim never uses Course.solve except [solve_all]

  // The answers hold up neither a refusal nor the close, and the window isn't closed in vain.
  claim before solve_all(_, _) { last Server.window returned :closed }
  claim before Server.request_close(_) { solve_all never called and saw_everyone(server, class) }

  // The key has one sheet for each student, and it answers the very data that the server holds.
  claim before Server.put_key(to, sheets) {
    identical(to, server)
      and sheets.size == class.students.size
      and every i, student in class.students {
        handout = class.handout(student)
        dealing.was_seen(server, handout) and sheets[i] == class.solve(handout)
      }
  }

  // What the server held earlier doesn't count. Everyone's data is seen again after each step that
  // can take long.
  claim before Server.put_key(_, _) {
    after solve_all returned _ { saw_everyone(server, class) }
      and after Server.request_close returned _ { saw_everyone(server, class) }
      and after wait_until_closed returned :after_a_wait { saw_everyone(server, class) }
  }

  handouts = class.students.map(student => class.handout(student))
  check_dealt(server, handouts)
  if should_close { close(server) }

  deadline = Clock.monotonic() + wait
  _ = wait_until_closed(server, deadline)
  sheets = solve_all(class, handouts)

  // The assignment may have been dealt again by now, so its data is checked again. The window then
  // needs another look, since that check takes time too.
  check_dealt(server, handouts)
  while wait_until_closed(server, deadline) is :after_a_wait { check_dealt(server, handouts) }

  server.put_key(sheets) catch e {
    fail stop(:server_failed, "can't confirm that the key was published, so run publish again: {e}")
  }
}

spec fn saw_everyone(server: Server, class: Course) -> Bool {
  every student in class.students { dealing.was_seen(server, class.handout(student)) }
}

fn check_dealt(server: Server, handouts: [Handout]) {
  claim if succeeds {
    every handout in handouts { dealing.was_seen(server, handout) }
  }

  if dealing.undealt(server, handouts).first() is some(missing) {
    fail stop(:data_differs, "{missing.student} hasn't been dealt, so run deal first")
  }
}

// This can take minutes for a large class.
fn solve_all(class: Course, handouts: [Handout]) -> List<AnswerSheet> {
  claim result.size == handouts.size
  claim every i, handout in handouts { result[i] == class.solve(handout) }

  cores.map(handouts, handout => class.solve(handout))
}

fn close(server: Server) {
  {
    if server.window() is :open { server.request_close() }
  } catch e {
    fail stop(:server_failed, "the server didn't confirm the close, so the key wasn't sent: {e}")
  }
}

type FoundClosed = at_once | after_a_wait

fn wait_until_closed(server: Server, deadline: MonotonicTime) -> FoundClosed {
  claim if succeeds { (result is :at_once) == (Server.window.calls.size == 1) }

  var found = FoundClosed.at_once
  loop {
    invariant (found is :at_once) == (Server.window.calls.size == 0)

    problem = {
      window = server.window()
      if window is :closed { return found }
      stop(:not_closed, "the window is still {window}, so the key wasn't sent")
    } catch e {
      unknown =
        stop(:server_failed, "can't tell if the window is closed, so the key wasn't sent: {e}")

      // An outage may be over before the wait is, but a refusal won't be.
      if e.code is "401" | "403" | "404" { fail unknown }
      unknown
    }

    left = deadline - Clock.monotonic()
    if left <= 0s or tasks.sleep(min(left, poll_interval)) is not :woke { fail problem }
    found = :after_a_wait
  }
}
