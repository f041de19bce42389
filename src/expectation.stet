// Where a user says that a sample belongs.
import ./outcome { Outcome }
import ./sample { Sample, SampleName }

// `discarded` is exactly the outcome that has no folders. An outcome can have 1,000, so it's
// shared.
pub type Expectation = delivered | exactly(Frozen<Outcome>)

// A sample, with all that its user has said about it.
pub data Example { name: SampleName, sample: Sample, expected: Expectation? }
