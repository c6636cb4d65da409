// Derives each student's seeds from the course secret. Any change to how that's done would change
// the data of exercises that have already been dealt.
//
// No other module can read the secret, the key, a seed or a generator's state, so none can print
// or send one. Keep those fields private, and give their types no format.
import random
import settings { Secret }
import sha256
import siphash
import ./roster { StudentId }

pub type ExerciseNumber = Int where it >= 1

pub type CourseKey { bytes: [u8; 16] }

pub fn CourseKey.new(secret: Secret) -> CourseKey {
  digest = sha256.sha256(secret.expose())
  var bytes: [u8; 16] = [0; 16]
  for i in 0..16 { bytes[i] = digest[i] }
  CourseKey { bytes }
}

// The number has a fixed width, so no two pairs of a student and a number hash the same message.
pub fn CourseKey.seed(self, student: Str, number: ExerciseNumber) -> Seed uses nothing {
  Seed(siphash.siphash(@bytes, concat([u64(number).le_bytes(), student])))
}

pub type Seed { bits: u64 }

pub fn Seed.new(bits: u64) -> Seed { Seed { bits } }

// A bare Rng would give away its state, from which the seed can be worked out.
pub type Draws { rng: random.Rng }

// These are separate streams, since the resamples have to be independent of the data.
pub fn Seed.data_draws(self) -> Draws { Draws { rng: random.stream(@bits, 0) } }
pub fn Seed.resample_draws(self) -> Draws { Draws { rng: random.stream(@bits, 1) } }

pub inline fn Draws.below(edit self, limit: Int) -> Int {
  require limit >= 1
  claim 0 <= result < limit

  @rng.below(limit)
}

pub data SharedSeed { first: StudentId, second: StudentId }

pub SharedSeed is Shown {
  fn text(self) -> LogLine {
    "{@first} and {@second} would share a seed, so give one of them another id"
  }
}

// No seed of one student's is a seed of another's, even for a different exercise.
pub spec fn are_unshared(key: CourseKey, students: [StudentId], numbers: [ExerciseNumber]) -> Bool {
  every one in students {
    every other in students {
      every m in numbers {
        every n in numbers { one == other or key.seed(one, m) != key.seed(other, n) }
      }
    }
  }
}

pub fn check_unshared(key: CourseKey, students: [StudentId], numbers: [ExerciseNumber]) {
  claim succeeds == are_unshared(key, students, numbers)

  // A refusal holds two ids from the roster, and nothing else.
  claim if fails SharedSeed(refusal) {
    students.has(refusal.first)
      and students.has(refusal.second)
      and refusal == SharedSeed { first: refusal.first, second: refusal.second }
  }

  var owners = Map<Seed, StudentId>()
  for done, student in students {
    // Each seed so far is recorded under its own student, so a second student with it is caught.
    invariant owns_seeds(owners, key, students[..done], numbers)

    for at, number in numbers {
      invariant owns_seeds(owners, key, students[..done], numbers)
      invariant every n in numbers[..at] { owners.get(key.seed(student, n)) == student }
      invariant has_true_owners(owners, key, students, numbers)

      seed = key.seed(student, number)
      if owners.get(seed) is some(owner) and owner != student {
        fail SharedSeed { first: owner, second: student }
      }

      owners[seed] = student
    }
  }
}

spec fn owns_seeds(
  owners: Map<Seed, StudentId>,
  key: CourseKey,
  students: [StudentId],
  numbers: [ExerciseNumber],
) -> Bool {
  every student in students {
    every n in numbers { owners.get(key.seed(student, n)) == student }
  }
}

spec fn has_true_owners(
  owners: Map<Seed, StudentId>,
  key: CourseKey,
  students: [StudentId],
  numbers: [ExerciseNumber],
) -> Bool {
  every seed, owner in owners {
    students.has(owner) and any n in numbers { key.seed(owner, n) == seed }
  }
}
