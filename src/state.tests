import ./offer { Offer }

const ann = User("ann")
const bob = User("bob")

fn sample_of_size(size: Size) -> Sample {
  Sample { message: Frozen.of(List.filled(size, u8('a'))) }
}

test "a user has room for 200 samples, and can still replace one" {
  var state = State {}
  for number in 0..200 { _ = state.put_sample(ann, "s{number}", sample_of_size(1)) }

  expect state.put_sample(ann, "more", sample_of_size(1)) fails Refusal.samples_full
  _ = state.put_sample(ann, "s7", sample_of_size(2))
  _ = state.put_sample(bob, "more", sample_of_size(1))
  expect state.samples_of(ann).size == 200 and state.samples_of(bob).size == 1
}

test "a user's samples may add up to 16 MiB, not counting the one that's replaced" {
  var state = State {}
  largest = sample_of_size(1 << 20)
  for number in 0..16 { _ = state.put_sample(ann, "s{number}", largest) }

  expect state.put_sample(ann, "more", sample_of_size(1)) fails Refusal.samples_full
  _ = state.put_sample(ann, "s7", largest)
}

test "a user has room for 100 scripts, and a version number is never used again" {
  var state = State {}
  for number in 1..=100 { expect state.add_script(ann, "keep") == Version(number) }

  expect state.add_script(ann, "keep") fails Refusal.scripts_full
  expect state.add_script(bob, "keep") == Version(1)
  state.delete_script(ann, Version(100))
  expect state.add_script(ann, "keep") == Version(101)
}

fn consent_for(ticket: Ticket) -> Consent {
  offer = Offer.new(ticket)
  offer.accept(ticket.version, offer.code) catch _ { panic("that's the offer's own code") }
}

fn State.consent_to(self, version: Int) -> Consent {
  consent_for(Ticket {
    user: ann,
    version: Version(version),
    revision: @workbench(ann).revision,
    has_miss: false,
  })
}

test "one user's ticket activates nothing for another" {
  var state = State {}
  for user in [ann, bob] { _ = state.add_script(user, "discard") }

  expect state.activate(bob, state.consent_to(1)) fails Refusal.not_previewed
}

type Interruption = put_sample | delete_sample | set_expectation | activate

test "pins aren't saved if their user's samples, expectations or active version have changed" {
  var state = State {}
  for number in 0..2 { _ = state.put_sample(ann, "s{number}", sample_of_size(1)) }
  _ = state.add_script(ann, "discard")
  pins = state.pins(ann)
  match each(Interruption.all) {
    :put_sample => _ = state.put_sample(ann, "s1", sample_of_size(2))
    :delete_sample => state.delete_sample(ann, "s1")
    :set_expectation => state.set_expectation(ann, "s1", :delivered)
    :activate => state.activate(ann, state.consent_to(1))
  }

  expect state.save_pins(ann, pins) fails Refusal.stale_pin
  expect state.expectation(ann, "s0") is none
  expect Refusal.stale_pin.line().starts_with("ERR stale ")
}

test "pins stay good through an upload of a script and another user's edit, but only for their user" {
  var state = State {}
  _ = state.put_sample(ann, "a", sample_of_size(1))
  pins = state.pins(ann)
  _ = state.add_script(ann, "discard")
  _ = state.put_sample(bob, "a", sample_of_size(1))

  expect state.save_pins(bob, pins) fails Refusal.stale_pin
  state.save_pins(ann, pins)
  expect state.expectation(ann, "a") is not none and state.expectation(bob, "a") is none
}

// ## The rules, broken on purpose

// Returns whether the rules allow this edit, starting from a State in which Ann has two scripts,
// and the first is active. She also has a sample with an expectation.
fn is_allowed(make_edit: fn(edit State) fails Refusal) -> Bool {
  var before = State {}
  for source in ["keep", "discard"] { _ = before.add_script(ann, source) }
  before.activate(ann, before.consent_to(1))
  before.samples.put((ann, "kept"), sample_of_size(1))
  before.expectations.put((ann, "kept"), :delivered)

  var after = copy before, tx = saved_state.fake_tx("", Moment.epoch())
  make_edit(edit after)
  saved_state.run_rules(before, after, edit tx)
  tx.broken_rule is none
}

fn State.force_script(edit self, version: Int, source: Str) {
  @scripts.put((ann, Version(version)), SavedScript { source })
  @workbenches.put(ann, Workbench { ..@workbench(ann), latest: Version(max(version, 2)) })
}

test "a script can't be saved with errors, edited, or given a number that may have been used" {
  expect is_allowed(state => state.force_script(3, "stop"))
  expect not is_allowed(state => state.force_script(3, "x"))
  expect not is_allowed(state => state.force_script(2, "stop"))
  expect not is_allowed(state => state.force_script(0, "stop"))
  expect not is_allowed(state => state.scripts.put((ann, Version(3)), SavedScript { source: "" }))
  expect not is_allowed(state => _ =
    state.workbenches.update(ann, it => { it.latest = Version(1) }))
}

fn State.set_active(edit self, version: Int) {
  @consents.put(ann, @consent_to(version))
  @workbenches.put(ann, Workbench { ..@workbench(ann), active: Version(version) })
}

test "the active version can't be missing" {
  expect is_allowed(state => state.scripts.remove((ann, Version(2))))
  expect not is_allowed(state => state.scripts.remove((ann, Version(1))))
  expect not is_allowed(state => {
    state.set_active(3)
    state.make_codes_stale(ann)
  })
}

test "the samples and the active version can't change while earlier codes stay good" {
  expect not is_allowed(state => state.samples.put((ann, "a"), sample_of_size(1)))
  expect not is_allowed(state => state.set_active(2))
  expect not is_allowed(state => state.workbenches.remove(ann))
  expect is_allowed(state => {
    state.samples.put((ann, "a"), sample_of_size(1))
    state.make_codes_stale(ann)
  })

  expect is_allowed(state => {
    state.set_active(2)
    state.make_codes_stale(ann)
  })
}

// Returns whether the rules let Ann's version 2 become active, if her consent is for this ticket.
fn may_activate_with(ticket: Ticket?) -> Bool {
  is_allowed(state => {
    state.set_active(2)
    state.make_codes_stale(ann)
    state.consents.remove(ann)
    if ticket is some(given) { state.consents.put(ann, consent_for(given)) }
  })
}

test "the active version changes only with consent to that user's current list for that version" {
  ticket = Ticket { user: ann, version: Version(2), revision: 1, has_miss: false }
  expect may_activate_with(ticket)
  expect not may_activate_with(none)
  expect not may_activate_with(Ticket { ..ticket, user: bob })
  expect not may_activate_with(Ticket { ..ticket, version: Version(1) })
  expect not may_activate_with(Ticket { ..ticket, revision: each(0, 2) })
  expect not may_activate_with(Ticket { ..ticket, has_miss: true })
}

test "one change can't both activate a version and edit the samples that its list was made from" {
  expect not is_allowed(state => {
    state.samples.put((ann, "a"), sample_of_size(1))
    state.set_active(2)
    state.make_codes_stale(ann)
  })
}

test "an expectation needs a sample, makes codes stale, and can't change during an activation" {
  expect is_allowed(state => state.set_expectation(ann, "kept", none))
  expect is_allowed(state => state.delete_sample(ann, "kept"))
  expect not is_allowed(state => state.expectations.remove((ann, "kept")))
  expect not is_allowed(state => {
    state.expectations.put((ann, "missing"), :delivered)
    state.make_codes_stale(ann)
  })

  expect not is_allowed(state => {
    state.samples.remove((ann, "kept"))
    state.make_codes_stale(ann)
  })

  expect not is_allowed(state => {
    state.set_active(2)
    state.set_expectation(ann, "kept", none)
  })
}
