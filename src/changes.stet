// Finds the samples that two scripts treat differently.
import ./expectation { Example, Expectation }
import ./filter
import ./meaning
import ./message { Message }
import ./outcome { Outcome }
import ./sample { Sample, SampleName }
import ./script { Script }

pub data Change { name: SampleName, before: Outcome, after: Outcome, expected: Expectation? }

// Returns the sample's expectation, if its new outcome misses it.
pub fn Change.missed(self) -> Expectation? {
  claim (result is none) == (@expected is not some(wanted) or meaning.meets(@after, wanted))

  expected = try @expected
  if expected.is_met_by(@after) { none } else { expected }
}

pub fn between(current: Script, proposed: Script, examples: [Example]) -> List<Change> {
  // The list has exactly the samples whose outcomes differ, in order, with both outcomes of each.
  claim identical(
    result,
    examples
      .map(example => Change {
        name: example.name,
        before: outcome_of(current, example.sample),
        after: outcome_of(proposed, example.sample),
        expected: example.expected,
      })
      .filter(change => change.before != change.after),
  )

  // A sample that moves to where it isn't expected shows up as a miss.
  claim if every change in result { change.missed() is none } {
    every example in examples {
      is_harmless(current, proposed, example.sample, example.expected)
    }
  }

  var changes = List<Change>()
  for example in examples {
    Example { name, sample, expected } = example
    message = Message.read(sample.message)
    before = filter.run(current, message).outcome
    after = filter.run(proposed, message).outcome
    if before != after { changes.push(Change { name, before, after, expected }) }
  }

  changes
}

// The outcome that a trial shows for this sample.
pub spec fn outcome_of(script: Script, sample: Sample) -> Outcome {
  filter.run(script, Message.read(sample.message)).outcome
}

// Whether the sample stays where it is, or goes where it's expected.
pub spec fn is_harmless(
  current: Script,
  proposed: Script,
  sample: Sample,
  expected: Expectation?,
) -> Bool {
  wanted = expected else return true
  next = outcome_of(proposed, sample)
  next == outcome_of(current, sample) or meaning.meets(next, wanted)
}
