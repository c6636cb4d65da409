// Derives each student's seeds from the course secret. Any change to how that's done would change
// the data of exercises that have already been dealt.
import sha256
import siphash
import ./roster { StudentId }

pub type ExerciseNumber = Int where it >= 1

// The field is private, so no other module can print the key or send it.
pub type CourseKey { bytes: [u8; 16] }

pub fn CourseKey.new(secret: Str) -> CourseKey {
  digest = sha256.sha256(secret)
  var bytes: [u8; 16] = [0; 16]
  for i in 0..16 { bytes[i] = digest[i] }
  CourseKey { bytes }
}

// The number has a fixed width, so no two pairs of a student and a number hash the same message.
pub fn CourseKey.seed(self, student: Str, number: ExerciseNumber) -> u64 uses nothing {
  siphash.siphash(@bytes, concat([u64(number).le_bytes(), student]))
}

pub data SharedSeed { first: StudentId, second: StudentId }

pub SharedSeed is Shown {
  fn text(self) -> LogLine {
    "{@first} and {@second} would share a seed, so give one of them another id"
  }
}

// No seed of one student's is a seed of another's, even for a different exercise.
pub spec fn are_unshared(key: CourseKey, students: [StudentId], numbers: [ExerciseNumber]) -> Bool {
  every one in students {
    every other in students {
      every m in numbers {
        every n in numbers { one == other or key.seed(one, m) != key.seed(other, n) }
      }
    }
  }
}

pub fn check_unshared(key: CourseKey, students: [StudentId], numbers: [ExerciseNumber]) {
  claim succeeds == are_unshared(key, students, numbers)

  var owners = Map<u64, StudentId>()
  for done, student in students {
    // Each seed so far is recorded under its own student, so a second student with it is caught.
    invariant owns_seeds(owners, key, students[..done], numbers)
    invariant has_true_owners(owners, key, students, numbers)

    for at, number in numbers {
      invariant owns_seeds(owners, key, students[..done], numbers)
      invariant every n in numbers[..at] { owners.get(key.seed(student, n)) == student }
      invariant has_true_owners(owners, key, students, numbers)

      seed = key.seed(student, number)
      if owners.get(seed) is some(owner) and owner != student {
        fail SharedSeed { first: owner, second: student }
      }

      owners[seed] = student
    }
  }
}

spec fn owns_seeds(
  owners: Map<u64, StudentId>,
  key: CourseKey,
  students: [StudentId],
  numbers: [ExerciseNumber],
) -> Bool {
  every student in students {
    every n in numbers { owners.get(key.seed(student, n)) == student }
  }
}

spec fn has_true_owners(
  owners: Map<u64, StudentId>,
  key: CourseKey,
  students: [StudentId],
  numbers: [ExerciseNumber],
) -> Bool {
  every seed, owner in owners {
    students.has(owner) and any n in numbers { key.seed(owner, n) == seed }
  }
}
