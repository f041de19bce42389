// Compares uploads with a plain model of the quota, for two users whose samples nearly fill it.
import ./refusal { Refusal }
import ./replies
import ./state { State, User }

const mebibyte = 1 << 20

table Name | written: Str | is_recent: Bool {
  capital  | "Recent-1"   | false
  bare     | "recent-"    | true
  ten      | "recent-10"  | true
  nine     | "recent-9"   | true
  letter   | "recent-a"   | true
}

table Length | size: Size {
  empty      | 0
  tiny       | 1
  quarter    | 262_144
  half       | 524_288
  over_half  | 524_289
  whole      | 1_048_576
}

type Model { sizes: Map<Text, Int> = Map(), expected: Set<Text> = Set() }

fn is_within_quota(sizes: Map<Text, Int>) -> Bool {
  sizes.size <= 200 and sizes.values().sum() <= 16 * mebibyte
}

// Returns the reply. Name's cases are in the order that SAMPLES lists them.
fn Model.upload(edit self, name: Str, size: Size) -> Text {
  var sizes = copy @sizes, reply = ""
  sizes[name] = size
  for other in Name.all {
    if is_within_quota(sizes) { break }
    if not other.is_recent or other.written == name or @expected.has(other.written) { continue }
    if sizes.swap_remove(other.written) is not none { reply.add("* dropped {other.written}\n") }
  }

  if not is_within_quota(sizes) { return Refusal.samples_full.line() }
  @sizes = sizes
  reply + "OK\n"
}

fn expect_same_upload(edit state: State, edit model: Model, user: User, name: Str, size: Size) {
  message = Frozen.of(List.filled(size, u8(0)))
  reply = replies.to_update(
    edit state,
    user,
    none,
    :put_sample(name),
    message,
  ) catch Refusal(reason) {
    reason.line()
  }

  expect reply == model.upload(name, size)
}

type Person = ann | bob

type Step =
  | upload(Name, Length)
  | upload_each([Length; 5])
  | add_expectation(Name)
  | remove_expectation(Name)

type FreePlaces = Int where 2 <= it <= 5

test "uploads near the quota drop the samples that the model does" (
  free_places: FreePlaces,
  steps: List<(Person, Step)>,
) {
  // Each user begins with room for a few more samples, and for 1 MiB.
  var state = State.new(), models = [Model {}, Model {}]
  for person in Person.all {
    for number in 0..200 - free_places {
      size = if number < 15 { mebibyte } else { 0 }
      expect_same_upload(edit state, edit models[Int(person)], User(person.name), "s{number}", size)
    }
  }

  for (person, step) in steps {
    take_step(edit state, edit models[Int(person)], User(person.name), step)
    for anyone in Person.all {
      samples = state.samples_of(User(anyone.name))
      sizes = Map.of(samples, ((name, sample)) => ("{name}", Int(sample.message.size)))
      expect sizes == models[Int(anyone)].sizes
    }
  }
}

fn take_step(edit state: State, edit model: Model, user: User, step: Step) {
  match step {
    :upload(name, length) =>
      expect_same_upload(edit state, edit model, user, name.written, length.size)
    :upload_each(lengths) => {
      for at, name in Name.all {
        expect_same_upload(edit state, edit model, user, name.written, lengths[at].size)
      }
    }
    :add_expectation(name) => {
      if not model.sizes.has(name.written) { return }
      state.set_expectation(user, name.written, :delivered)
      model.expected.add(name.written)
    }
    :remove_expectation(name) => {
      if not model.sizes.has(name.written) { return }
      state.set_expectation(user, name.written, none)
      model.expected.swap_remove(name.written)
    }
  }
}
