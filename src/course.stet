// Puts the secret, the roster and an assignment together. Seeds are used here and go no further.
import json { Json }
import settings { Secret }
import ./answers { Answer }
import ./datasets { Dataset }
import ./roster { StudentId }
import ./seeds { CourseKey, ExerciseNumber }
import ./templates { Assignment }

pub type Course {
  key: CourseKey,
  pub readonly students: List<StudentId>,
  pub readonly assignment: Assignment,
}
  // Two students never share a seed.
  claim seeds.are_unshared(@key, @students, numbers(@assignment))

fn numbers(assignment: Assignment) -> List<ExerciseNumber> {
  // The seed check leaves no exercise out.
  claim every template in assignment.exercises { result.has(template.number) }

  assignment.exercises.map(template => template.number)
}

pub fn Course.new(
  secret: Secret,
  take students: List<StudentId>,
  take assignment: Assignment,
) -> Course {
  claim if succeeds {
    result.key == CourseKey(secret)
      and result.students == old students
      and result.assignment == old assignment
  }

  key = CourseKey(secret)
  seeds.check_unshared(key, students, numbers(assignment))
  Course { key, students, assignment }
}

// All that one student is dealt.
pub data Handout is Json { student: StudentId, datasets: List<Dataset> }

pub data AnswerSheet is Json { student: StudentId, answers: List<Answer> }

// The exercises are in order of their numbers, so rearranging the templates changes nothing.
pub fn Course.handout(self, student: StudentId) -> Handout uses nothing {
  claim result == Handout { student, datasets: result.datasets }

  // There's one dataset for each exercise, made from just its template and this student's seed.
  claim result.datasets.size == @assignment.exercises.size
  claim every template in @assignment.exercises {
    any dataset in result.datasets {
      dataset.follows(template)
        and dataset == datasets.generate(template, @key.seed(student, template.number))
    }
  }

  drawn = @assignment.exercises.map(
    template => datasets.generate(template, @key.seed(student, template.number))
  )
  Handout { student, datasets: drawn.sorted_by(dataset => dataset.number) }
}

pub fn Course.solve(self, handout: Handout) -> AnswerSheet uses nothing {
  claim result == AnswerSheet { student: handout.student, answers: result.answers }

  // There's one answer for each dataset, worked out from just that and this student's seed.
  claim result.answers.size == handout.datasets.size
  claim every i, dataset in handout.datasets {
    result.answers[i] == answers.solve(dataset, @key.seed(handout.student, dataset.number))
  }

  solved = handout.datasets.map(
    dataset => answers.solve(dataset, @key.seed(handout.student, dataset.number))
  )
  AnswerSheet { student: handout.student, answers: solved }
}

pub data SameData { first: StudentId, second: StudentId, number: ExerciseNumber }

pub SameData is Shown {
  fn text(self) -> LogLine {
    "{@first} and {@second} would get the same data for exercise {@number}, so raise its size or sd"
  }
}

// If these are for two students, they don't have the same data for any exercise.
pub spec fn differ(one: Handout, other: Handout) -> Bool {
  one.student == other.student or every a in one.datasets {
    every b in other.datasets { not datasets.are_alike(a, b) }
  }
}

// Different seeds can still draw the same values, if a template leaves few to choose from.
pub fn find_same_data(handouts: [Handout]) -> SameData? {
  claim (result is none) == every one in handouts {
    every other in handouts { differ(one, other) }
  }

  var owners = Owners()
  for done, handout in handouts {
    // Each dataset so far is recorded under its own student, so a second student with it is caught.
    invariant every earlier in handouts[..done] {
      owns_data(owners, earlier.student, earlier.datasets)
    }

    invariant has_true_owners(owners, handouts)

    for at, dataset in handout.datasets {
      invariant every earlier in handouts[..done] {
        owns_data(owners, earlier.student, earlier.datasets)
      }

      invariant owns_data(owners, handout.student, handout.datasets[..at])
      invariant has_true_owners(owners, handouts)

      owner = owners.get_or_insert((dataset.number, dataset.sorted_groups()), handout.student)
      if owner != handout.student {
        return SameData { first: owner, second: handout.student, number: dataset.number }
      }
    }
  }

  none
}

type Problem = (ExerciseNumber, List<List<datasets.Value>>)
type Owners = Map<Problem, StudentId>

spec fn poses(dataset: Dataset, problem: Problem) -> Bool {
  problem.0 == dataset.number and problem.1 == dataset.sorted_values()
}

spec fn owns_data(owners: Owners, student: StudentId, dealt: [Dataset]) -> Bool {
  every dataset in dealt {
    any problem, owner in owners { poses(dataset, problem) and owner == student }
  }
}

spec fn has_true_owners(owners: Owners, handouts: [Handout]) -> Bool {
  every problem, owner in owners {
    any handout in handouts {
      handout.student == owner and any dataset in handout.datasets { poses(dataset, problem) }
    }
  }
}
