import ./fixtures { test_secret, week_3 }

fn course_of(take students: List<StudentId>, assignment: Str) -> Course {
  Course(test_secret(), students, templates.parse(assignment.replace("9999", "19")))
}

test "a student's data and answers don't depend on who else is in the class" (
  student: StudentId,
  others: List<StudentId>,
) {
  alone = course_of([student], week_3())
  together = course_of(others + [student], week_3())
  expect alone.handout(student) == together.handout(student)
  expect alone.solve(alone.handout(student)) == together.solve(together.handout(student))
}

test "an exercise doesn't depend on the others, or on their order" {
  whole = course_of(["ann"], week_3())
  exercises = whole.assignment.exercises
  reversed =
    Course(test_secret(), ["ann"], Assignment { name: "a", exercises: exercises.reversed() })
  expect reversed.handout("ann") == whole.handout("ann")

  last_only = Course(test_secret(), ["ann"], Assignment { name: "b", exercises: [exercises[1]] })
  expect last_only.handout("ann").datasets[0] == whole.handout("ann").datasets[1]
  expect last_only.solve(last_only.handout("ann")).answers[0]
    == whole.solve(whole.handout("ann")).answers[1]
}

fn handout_of(student: StudentId, number: ExerciseNumber, take values: datasets.Values) -> Handout {
  group = datasets.BootstrapData { sample: datasets.Sample { name: "a", values }, confidence: 95 }
  Handout {
    student,
    datasets: [Dataset { number, question: "", resamples: 9, data: :bootstrap(group) }],
  }
}

fn split_of(
  student: StudentId,
  take first: datasets.Values,
  take second: datasets.Values,
) -> Handout {
  groups = datasets.PermutationData {
    first: datasets.Sample { name: "a", values: first },
    second: datasets.Sample { name: "b", values: second },
    alternative: :less,
  }

  Handout {
    student,
    datasets: [Dataset { number: 1, question: "", resamples: 9, data: :permutation(groups) }],
  }
}

test "two groups are the same data only if each has the same values" {
  ann = split_of("ann", [1, 2], [3, 4])
  expect find_same_data([ann, split_of("bo", [1, 3], [2, 4]), split_of("cy", [1, 2], [3, 5])])
    is none
  expect find_same_data([ann, split_of("bo", [2, 1], [4, 3])])
    == SameData { first: "ann", second: "bo", number: 1 }
}

test "the same values in another order are the same data" {
  ann = handout_of("ann", 1, [1, 2])
  expect find_same_data([ann, handout_of("bo", 1, [1, 3]), handout_of("cy", 2, [1, 2])]) is none
  expect find_same_data([ann, handout_of("bo", 1, [1, 3]), handout_of("cy", 1, [2, 1])])
    == SameData { first: "ann", second: "cy", number: 1 }
}
