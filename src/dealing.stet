// Posts each student's datasets to the course server.
import tasks
import ./course { Course, Handout }
import ./course_server { Server }
import ./stops { stop }

const calls_at_once = 8

// Returns how many students had nothing yet. It's safe to run again, or for a longer roster.
pub fn deal(server: Server, class: Course) -> Size {
  // All that's posted is a student's own handout.
  claim before Server.add_handout(to, handout) {
    identical(to, server)
      and class.students.has(handout.student)
      and handout == class.handout(handout.student)
  }

  // Nothing is posted if two students would get the same data.
  claim before Server.add_handout(_, _) {
    every one in class.students {
      every other in class.students { course.differ(class.handout(one), class.handout(other)) }
    }
  }

  // Nothing is posted until everyone is known to have their own data, or none.
  claim before Server.add_handout(_, _) {
    every student in class.students {
      was_seen(server, class.handout(student)) or Server.handout(server, student) returned none
    }
  }

  // Nobody is left out.
  claim if succeeds {
    every student in class.students { has_reached(server, class.handout(student)) }
  }

  handouts = class.students.map(student => class.handout(student))
  if course.find_same_data(handouts) is some(same) { fail stop(:bad_input, "{same}") }

  // Everyone is looked up first, so that a wrong secret is noticed before a new student is dealt
  // data from it.
  missing = undealt(server, handouts)
  _ = tasks.map(missing, max_tasks: calls_at_once, handout => post(server, handout))
  prove every i in 0..missing.size { has_reached(server, missing[i]) }
  missing.size
}

// Returns the handouts that the server lacks, and fails if it holds a different one for anybody.
pub fn undealt(server: Server, handouts: [Handout]) -> List<Handout> {
  claim if succeeds {
    every handout in handouts { result.has(handout) or was_seen(server, handout) }
  }

  claim if succeeds {
    every handout in result {
      handouts.has(handout) and Server.handout(server, handout.student) returned none
    }
  }

  dealt = tasks.map(handouts, max_tasks: calls_at_once, handout => is_dealt(server, handout))
  prove every i in 0..handouts.size {
    if dealt[i] {
      was_seen(server, handouts[i])
    } else {
      Server.handout(server, handouts[i].student) returned none
    }
  }

  var missing = List<Handout>()
  for i, handout in handouts {
    invariant every j in 0..i { dealt[j] or missing.has(handouts[j]) }

    if not dealt[i] { missing.push(handout) }
  }

  missing
}

// This server has been asked what it holds for the student, and replied with this very handout.
pub spec fn was_seen(server: Server, handout: Handout) -> Bool {
  any Server.handout(asked, student) returned some(held) {
    identical(asked, server) and student == handout.student and held == handout
  }
}

fn is_dealt(server: Server, handout: Handout) -> Bool {
  claim if succeeds { result == was_seen(server, handout) }
  claim if succeeds and not result { Server.handout(server, handout.student) returned none }

  found = server.handout(handout.student) catch e {
    fail stop(:server_failed, "can't look up the datasets of {handout.student}: {e}")
  }

  held = found else return false
  if held != handout {
    fail stop(
      :data_differs,
      "{handout.student} was dealt other data, so the secret or a template has changed",
    )
  }

  true
}

spec fn has_reached(server: Server, handout: Handout) -> Bool {
  was_seen(server, handout) or Server.add_handout(server, handout) returned true
}

fn post(server: Server, handout: Handout) {
  claim if succeeds { has_reached(server, handout) }

  was_added = server.add_handout(handout) catch e {
    fail stop(
      :server_failed,
      "can't confirm that {handout.student} was dealt, so run deal again: {e}",
    )
  }

  if not was_added and not is_dealt(server, handout) {
    fail stop(:server_failed, "the server neither takes nor has the datasets of {handout.student}")
  }
}
