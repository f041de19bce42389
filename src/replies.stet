// What each request does and is told, as a function of the stored data and of who is asking.
// privacy.stet has a proof for each function here that takes the State, so add one for any new one.
import ./changes { Change }
import ./expectation { Example, Expectation, Miss }
import ./explain
import ./filter
import ./message { Message }
import ./offer { Offer }
import ./protocol { Lookup, Update }
import ./refusal { Refusal }
import ./sample { Sample, SampleName }
import ./script { Script, Version }
import ./state { Pins, Preview, Report, State, Ticket, User }

// Carries out an update, and returns its reply.
pub fn to_update(
  edit state: State,
  user: User,
  offer: Offer?,
  update: Update,
  upload: Frozen<List<u8>>,
) -> Text {
  // Everyone else's data stays as it was.
  claim every other: User { other == user or state.agrees_with(old state, other) }

  // ACTIVATE works exactly when it repeats the version and the code of an offer that's still good,
  // and that misses no expectation or is for version 0. No other update changes the active version.
  claim if update is :activate(version, code) {
    succeeds
      == (offer is some(seen)
        and seen.ticket.version == version
        and seen.code == code
        and (old state).is_usable(seen.ticket, user)
        and (version == Version(0) or not seen.ticket.has_miss))
  }

  claim state.active_version(user)
    == if update is :activate(version, _) and succeeds {
      version
    } else {
      (old state).active_version(user)
    }

  // An expectation changes only by an EXPECT, UNEXPECT or DELSAMPLE of its sample.
  claim every name: SampleName {
    (now, was) = (state.expectation(user, name), (old state).expectation(user, name))
    match update {
      :set_expectation(named, expected) if succeeds and named == name => identical(now, expected)
      :delete_sample(named) if succeeds and named == name => now is none
      else => identical(now, was)
    }
  }

  // An upload's reply is made from just the samples that it dropped.
  claim if update is :put_sample(name) {
    if (old state).drops_for(user, name, Sample { message: upload }) is some(dropped) {
      succeeds and result == upload_reply(dropped)
    } else {
      fails Refusal.samples_full
    }
  }

  // A change list stays good until a sample or an expectation is edited, a version is activated or
  // its own is deleted.
  claim every ticket: Ticket {
    if (old state).is_usable(ticket, user) {
      state.is_usable(ticket, user)
        == (fails
          or update is :put_script
          or (update is :delete_script(deleted) and deleted != ticket.version))
    }
  }

  match update {
    :put_sample(name) => {
      dropped = state.put_sample(user, name, Sample { message: upload })
      return upload_reply(dropped)
    }
    :delete_sample(name) => state.delete_sample(user, name)
    :set_expectation(name, expected) => state.set_expectation(user, name, expected)
    :put_script => {
      source = upload.utf8() else fail Refusal.not_utf8
      return "OK {state.add_script(user, source)}\n"
    }
    :delete_script(version) => state.delete_script(user, version)
    :activate(version, code) => {
      seen = offer else fail Refusal.not_previewed
      state.activate(user, seen.accept(version, code))
    }
  }

  "OK\n"
}

fn upload_reply(dropped: [SampleName]) -> Text {
  dropped.map(name => "* dropped {name}\n").join("") + "OK\n"
}

// Saves what a PIN has worked out, and returns its reply.
pub fn to_pin(edit state: State, user: User, pins: Pins) -> Text {
  // Everyone else's data stays as it was, and so does the active version.
  claim every other: User { other == user or state.agrees_with(old state, other) }
  claim state.active_version(user) == (old state).active_version(user)

  // An expectation changes only if there was none.
  claim every name: SampleName {
    (now, was) = (state.expectation(user, name), (old state).expectation(user, name))
    identical(now, was) or (succeeds and was is none)
  }

  // A change list stays good exactly when the PIN is refused.
  claim every ticket: Ticket {
    if (old state).is_usable(ticket, user) { state.is_usable(ticket, user) == fails }
  }

  state.save_pins(user, pins)
  "OK pinned={pins.expectations.size}\n"
}

pub fn to_lookup(state: State, user: User, lookup: Lookup) -> List<u8> {
  var lines = match lookup {
    :get_sample(name) => data_lines(state.sample(user, name).message)
    :list_samples => sample_lines(state.samples_of(user))
    :get_script(version) => data_lines(state.source(user, version))
    :list_scripts => version_lines(state.versions(user), state.active_version(user))
  }

  lines.extend("OK\n")
  lines
}

fn sample_lines(samples: [(SampleName, Sample)]) -> List<u8> {
  samples.map(((name, sample)) => "* {name} {sample.message.size}\n").join("").into_bytes()
}

fn version_lines(versions: [Version], active: Version) -> List<u8> {
  lines = versions.map(version => "* {version}{if version == active { " active" } else { "" }}\n")
  lines.join("").into_bytes()
}

// Puts "* " before each line, so that none can be mistaken for the end of the reply.
fn data_lines(text: [u8]) -> List<u8> {
  var lines = List<u8>()
  if text.is_empty() { return lines }

  for line in (text.strip_suffix("\n") else text).split('\n') {
    lines.extend("* ")
    lines.extend(line)
    lines.push('\n')
  }

  lines
}

pub fn expectation_line(name: SampleName, expected: Expectation) -> Text {
  "* {name}: {explain.expectation_text(expected)}\n"
}

// Returns all that a trial's reply is made from.
pub fn trial_inputs(
  state: State,
  user: User,
  version: Version,
  only: SampleName?,
) -> (Script, List<Example>) {
  script = state.script(user, version)
  name = only else return (script, state.examples_of(user))
  sample = state.sample(user, name)
  (script, [Example { name, sample, expected: state.expectation(user, name) }])
}

pub fn trial_lines(script: Script, example: Example) -> Text {
  Example { name, sample, expected } = example
  message = Message.read(sample.message)
  trial = filter.run(script, message)
  var lines = "* {name}: {explain.outcome_text(trial.outcome)}\n"
  for reason in explain.reasons(trial, message) { lines.add("*   {reason}\n") }
  if expected is some(wanted) { lines.add("*   {explain.verdict(wanted, trial.outcome)}\n") }

  lines
}

pub fn miss_line(miss: Miss) -> Text { "* {explain.miss_text(miss)}\n" }

pub fn end_of_check(report: Report) -> Text {
  "OK unmet={report.misses.size} expected={report.expected_count} samples={report.sample_count}\n"
}

pub fn change_line(change: Change) -> Text { "* {explain.change_text(change)}\n" }

pub fn end_of_changes(preview: Preview, offer: Offer) -> Text {
  "OK changed={preview.changes.size} samples={preview.sample_count} code={offer.code}\n"
}
