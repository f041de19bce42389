// Where a user says that a sample belongs, and whether a script puts it there.
import ./changes
import ./filter
import ./meaning
import ./message { Message }
import ./outcome { Outcome }
import ./sample { Sample, SampleName }
import ./script { Script }

// `discarded` is exactly no folders. There can be 1,000, so they're shared. They're plain Texts,
// since the store would check each Folder's spelling as it saved a PIN, while other users waited.
pub type Expectation = delivered | exactly(Frozen<Set<Text>>)

// Returns the expectation that just this outcome meets.
pub fn of(outcome: Outcome) -> Expectation {
  claim every other: Outcome { meaning.meets(other, result) == (other == outcome) }

  :exactly(Frozen.of(names_in(outcome)))
}

fn names_in(outcome: Outcome) -> Set<Text> {
  claim every name: Text {
    result.has(name) == any folder in outcome { folder == name }
  }

  var names = Set<Text>()
  for folder in outcome { names.add(folder) }

  names
}

// A sample, with all that its user has said about it.
pub data Example { name: SampleName, sample: Sample, expected: Expectation? }

pub fn Expectation.is_met_by(self, outcome: Outcome) -> Bool {
  claim result == meaning.meets(outcome, self)

  match self {
    :delivered => not outcome.is_empty()
    :exactly(folders) => names_in(outcome) == folders.value
  }
}

pub data Miss { name: SampleName, outcome: Outcome, expected: Expectation }

pub fn misses(script: Script, examples: [Example]) -> List<Miss> {
  // The list has exactly the samples whose expectations are missed, in order.
  claim identical(result, examples.filter_map(example => miss_of(script, example)))

  var found = List<Miss>()
  for example in examples {
    expected = example.expected else continue
    outcome = filter.run(script, Message.read(example.sample.message)).outcome
    if not expected.is_met_by(outcome) {
      found.push(Miss { name: example.name, outcome, expected })
    }
  }

  found
}

spec fn miss_of(script: Script, example: Example) -> Miss? {
  expected = try example.expected
  outcome = changes.outcome_of(script, example.sample)
  if meaning.meets(outcome, expected) {
    none
  } else {
    Miss { name: example.name, outcome, expected }
  }
}

// Returns the outcome of each sample that has no expectation, as one that it could be given.
pub fn pins(script: Script, examples: [Example]) -> List<(SampleName, Expectation)> {
  examples.filter(example => example.expected is none).map(example => {
    outcome = filter.run(script, Message.read(example.sample.message)).outcome
    (example.name, of(outcome))
  })
}
