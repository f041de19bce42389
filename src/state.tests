const ann = User("ann")
const bob = User("bob")

fn sample_of_size(size: Size) -> Sample {
  Sample { message: Frozen.of(List.filled(size, u8('a'))) }
}

test "a user has room for 200 samples, and can still replace one" {
  var state = State {}
  for number in 0..200 { state.put_sample(ann, "s{number}", sample_of_size(1)) }

  expect state.put_sample(ann, "more", sample_of_size(1)) fails Refusal.samples_full
  state.put_sample(ann, "s7", sample_of_size(2))
  state.put_sample(bob, "more", sample_of_size(1))
  expect state.samples_of(ann).size == 200 and state.samples_of(bob).size == 1
}

test "a user's samples may add up to 16 MiB, not counting the one that's replaced" {
  var state = State {}
  largest = sample_of_size(1 << 20)
  for number in 0..16 { state.put_sample(ann, "s{number}", largest) }

  expect state.put_sample(ann, "more", sample_of_size(1)) fails Refusal.samples_full
  state.put_sample(ann, "s7", largest)
}
