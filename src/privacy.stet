// Proves that no reply depends on another user's data. Each function makes one request of two
// States, which agree on the caller's own rows and may differ in all the rest. Nothing calls them.
import scan { ParseError }
import ./offer { Offer }
import ./protocol { Lookup, Update }
import ./refusal { Refusal }
import ./replies
import ./sample { Sample, SampleName }
import ./script { Version }
import ./state { Pins, State, User }

// A refusal could give something away too, so those are compared as well.
type Reply<T> = answered(T) | refused(Refusal) | bad_script(ParseError)

inline fn reply_of<T>(request: fn() -> T fails Refusal | ParseError) -> Reply<T> {
  :answered(request() catch failure {
    return match failure {
      Refusal(reason) => :refused(reason)
      ParseError(mistake) => :bad_script(mistake)
    }
  })
}

pub fn lookup_is_private(a: State, b: State, user: User, lookup: Lookup) -> ProofOnly<Bool>
    fails nothing {
  proved require a.agrees_with(b, user)
  claim result

  proof state.listings_agree(a, b, user)
  first = reply_of(() => replies.to_lookup(a, user, lookup))
  second = reply_of(() => replies.to_lookup(b, user, lookup))
  proof_only(identical(first, second))
}

pub fn expectations_are_private(a: State, b: State, user: User) -> ProofOnly<Bool> fails nothing {
  proved require a.agrees_with(b, user)
  claim result

  proof state.listings_agree(a, b, user)
  first = a.examples_of(user)
  second = b.examples_of(user)
  proof_only(identical(first, second))
}

pub fn trial_is_private(
  a: State,
  b: State,
  user: User,
  version: Version,
  only: SampleName?,
) -> ProofOnly<Bool> fails nothing {
  proved require a.agrees_with(b, user)
  claim result

  proof state.listings_agree(a, b, user)
  first = reply_of(() => replies.trial_inputs(a, user, version, only))
  second = reply_of(() => replies.trial_inputs(b, user, version, only))
  proof_only(identical(first, second))
}

pub fn check_is_private(a: State, b: State, user: User, version: Version) -> ProofOnly<Bool>
    fails nothing {
  proved require a.agrees_with(b, user)
  claim result

  proof state.listings_agree(a, b, user)
  first = reply_of(() => a.check(user, version))
  second = reply_of(() => b.check(user, version))
  proof_only(identical(first, second))
}

pub fn pins_are_private(a: State, b: State, user: User) -> ProofOnly<Bool> fails nothing {
  proved require a.agrees_with(b, user)
  claim result

  proof state.listings_agree(a, b, user)
  first = reply_of(() => a.pins(user))
  second = reply_of(() => b.pins(user))
  proof_only(identical(first, second))
}

pub fn change_list_is_private(a: State, b: State, user: User, version: Version) -> ProofOnly<Bool>
    fails nothing {
  proved require a.agrees_with(b, user)
  claim result

  proof state.listings_agree(a, b, user)
  first = reply_of(() => a.preview(user, version))
  second = reply_of(() => b.preview(user, version))
  proof_only(identical(first, second))
}

// The States still agree afterward, so an update can't copy someone's data for a later reply.
pub fn update_is_private(
  edit a: State,
  edit b: State,
  user: User,
  offer: Offer?,
  update: Update,
  upload: Frozen<List<u8>>,
) -> ProofOnly<Bool> fails nothing {
  proved require a.agrees_with(b, user)
  claim result

  proof state.listings_agree(a, b, user)

  // An upload makes these same calls. Making them here shows the prover that they return.
  if update is :put_sample(name) {
    sent = Sample { message: upload }
    (in_a, in_b) = (a.drops_for(user, name, sent), b.drops_for(user, name, sent))
    prove identical(in_a, in_b)
  }

  first = reply_of(() => replies.to_update(edit a, user, offer, update, upload))
  second = reply_of(() => replies.to_update(edit b, user, offer, update, upload))
  proof_only(identical(first, second) and a.agrees_with(b, user))
}

pub fn saving_pins_is_private(
  edit a: State,
  edit b: State,
  user: User,
  pins: Pins,
) -> ProofOnly<Bool> fails nothing {
  proved require a.agrees_with(b, user)
  claim result

  first = reply_of(() => replies.to_pin(edit a, user, pins))
  second = reply_of(() => replies.to_pin(edit b, user, pins))
  proof_only(identical(first, second) and a.agrees_with(b, user))
}
