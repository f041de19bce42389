// The stored data, and every way of changing it. Each key begins with the user who owns the row.
import server/saved_state
import server/store
import ./refusal { Refusal }
import ./sample { Sample, SampleName }

// These quotas are for each user.
const max_samples = 200
const max_total_sample_size = 16 << 20

pub type User = distinct Text

pub type State { samples: store.Table<(User, SampleName), Sample> = store.Table() }

pub State is store.Tables

pub const database = saved_state.Database<State>.new()

pub State is saved_state.Stored {
  fn rules(_before: State, _after: State, edit _tx: saved_state.Tx) {}
}

// ## Samples

// Returns the user's samples in the order of their names.
pub fn State.samples_of(self, user: User) -> List<(SampleName, Sample)> {
  @samples.all().under(user).to_list().map(((key, sample)) => (key.1, sample))
}

pub fn State.sample(self, user: User, name: SampleName) -> Sample {
  @samples.get((user, name)) else fail Refusal.no_sample
}

// Adds a sample, or replaces the one that has this name.
pub fn State.put_sample(edit self, user: User, name: SampleName, sample: Sample) {
  others = @samples_of(user).filter(((other, _)) => other != name)
  total_size = others.sum(((_, other)) => other.message.size) + sample.message.size
  if others.size >= max_samples or total_size > max_total_sample_size { fail Refusal.samples_full }

  @samples.put((user, name), sample)
}

pub fn State.delete_sample(edit self, user: User, name: SampleName) {
  if not @samples.has((user, name)) { fail Refusal.no_sample }
  @samples.remove((user, name))
}
