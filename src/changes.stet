// Finds the samples that two scripts treat differently.
import ./filter
import ./message { Message }
import ./outcome { Outcome }
import ./sample { Sample, SampleName }
import ./script { Script }

pub data Change { name: SampleName, before: Outcome, after: Outcome }

pub fn between(current: Script, proposed: Script, samples: [(SampleName, Sample)]) -> List<Change> {
  // The list has exactly the samples whose outcomes differ, in order, with both outcomes of each.
  claim result
    == samples
      .map(((name, sample)) => Change {
        name,
        before: outcome_of(current, sample),
        after: outcome_of(proposed, sample),
      })
      .filter(change => change.before != change.after)

  var changes = List<Change>()
  for (name, sample) in samples {
    message = Message.read(sample.message)
    before = filter.run(current, message).outcome
    after = filter.run(proposed, message).outcome
    if before != after { changes.push(Change { name, before, after }) }
  }

  changes
}

// The outcome that a trial shows for this sample.
pub spec fn outcome_of(script: Script, sample: Sample) -> Outcome {
  filter.run(script, Message.read(sample.message)).outcome
}
