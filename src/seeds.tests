import ./fixtures { test_secret }

// Under the secret "test secret", these ids really have the same seed for exercise 1. They were
// found by a collision search, with another implementation of SipHash.
const twin = "lkpohdocbemmlbgl"
const other_twin = "mkimmneemiadbgop"

test "the seed is SipHash-2-4 of the number and the id" {
  expect CourseKey(test_secret()).seed(twin, 1) == Seed(8211326982475151251)
}

test "the secret, the student and the exercise each change the seed" {
  seed = CourseKey(test_secret()).seed("ann", 1)
  expect CourseKey(Secret.of("test secret!")).seed("ann", 1) != seed
  expect CourseKey(test_secret()).seed("Ann", 1) != seed
  expect CourseKey(test_secret()).seed("ann", 2) != seed
}

test "the digits of an id don't run into those of the number" {
  key = CourseKey(test_secret())
  expect key.seed("23", 1) != key.seed("3", 12)
  expect key.seed("1", 23) != key.seed("12", 3)
}

test "students whose seeds collide are refused" {
  key = CourseKey(test_secret())
  check_unshared(key, [twin, "ann", other_twin], [2, 3])
  expect check_unshared(key, [twin, "ann", other_twin], [2, 1]) fails SharedSeed {
    first: twin,
    second: other_twin,
  }
}
