// An assignment's exercise templates, as the teacher writes them in a JSON file. Students never see
// these, since they hold the true means.
import json { Json }
import ./seeds { ExerciseNumber }

pub type Hundredths = Decimal(2)

// These ranges keep every sum exact, and one exercise's resamples within memory.
pub type Mean = Hundredths where -1_000_000_000 <= it <= 1_000_000_000
pub type Spread = Hundredths where 0.01 <= it <= 1_000_000_000
pub type SampleSize = Int where 2 <= it <= 100_000
pub type ResampleCount = Int where 1 <= it <= 10_000_000

pub type Percent = Hundredths where 0 < it < 100

// How the first group's mean differs from the second's, if the null hypothesis is false.
pub type Alternative = two_sided | greater | less

// A group to draw, from a roughly normal distribution.
pub data Population { name: Text, size: SampleSize, mean: Mean, sd: Spread }

pub data PermutationDesign { first: Population, second: Population, alternative: Alternative }
pub data BootstrapDesign { sample: Population, confidence: Percent }

pub type Design = permutation(PermutationDesign) | bootstrap(BootstrapDesign)
pub Design is Json { tag = :member("type") }

pub data Template {
  number: ExerciseNumber,
  question: Text,
  resamples: ResampleCount,
  design: Design,
}

pub type AssignmentName = Text where not it.is_blank(), "can't be blank"

pub data Assignment is Json { name: AssignmentName, exercises: List<Template> }
  where not exercises.is_empty(), "needs an exercise",
    has_unique_numbers(exercises), "has two exercises with the same number"

fn has_unique_numbers(exercises: [Template]) -> Bool {
  claim result == exercises.all_distinct(exercise => exercise.number)

  Set.of(exercises.map(exercise => exercise.number)).size == exercises.size
}

// An unknown field is refused, since it's probably a misspelled one.
pub fn parse(text: Str) -> Assignment { json.decode_strict<Assignment>(text) }
