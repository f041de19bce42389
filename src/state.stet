// The stored data, and every way of changing it. Each key begins with the user who owns the row.
//
// README.md speaks of a change list, its code, and a code that goes stale. In this program:
// - A `Preview` is a change list, along with its `Ticket`.
// - The `Ticket` says whose list it is, for which version, and at which `revision` of that user's
//   data it was made. It never leaves the server.
// - An `Offer` (offer.stet) pairs the ticket with the random code that the client is sent. Each
//   connection remembers its last one.
// - A `Consent` (offer.stet) is what the offer gives for that code and version. `activate` needs
//   one.
// - A code is stale once its ticket's revision is no longer the user's. So `make_codes_stale` just
//   raises the revision. A `PIN` that's at work goes stale in the same way.
import server/saved_state
import server/store
import ./changes { Change }
import ./expectation { Example, Expectation, Miss }
import ./offer { Consent }
import ./parser
import ./quota
import ./refusal { Refusal }
import ./sample { Sample, SampleName }
import ./script { no_rules, Script, Version }

const max_scripts = 100  // This is for each user.

pub type User = distinct Text

data Workbench {
  active: Version = no_rules,
  latest: Version = no_rules,
  revision: Int = 0,  // This goes up with each edit that could alter a change list.
}

data SavedScript { source: Text }

pub type State {
  workbenches: store.Table<User, Workbench> = store.Table(),
  samples: store.Table<(User, SampleName), Sample> = store.Table(),
  scripts: store.Table<(User, Version), SavedScript> = store.Table(),
  expectations: store.Table<(User, SampleName), Expectation> = store.Table(),

  // What allowed each user's last activation. It's here only for the rules to see.
  consents: store.Table<User, Consent, store.Unsaved> = store.Table(),
}

pub State is store.Tables

pub fn State.new() -> State { State {} }

pub const database = saved_state.Database<State>.new()

pub State is saved_state.Stored {
  // This runs after every change, and nothing is saved if a rule is broken.
  fn rules(before: State, after: State, edit tx: saved_state.Tx) {
    // These three are also proved, since every change keeps them whatever State it begins with.
    // `keeps_rule` is a `guard_rule` that returns what the `proved require` has to show.
    versions_are_fixed = tx.keeps_rule(
      "a script is saved only if it has no errors, and under a number that was never used",
      only_adds_valid_versions(before, after),
    )
    proved require versions_are_fixed

    codes_go_stale = tx.keeps_rule(
      "a change of samples, of expectations or of the active version makes codes stale",
      makes_codes_stale(before, after),
    )
    proved require codes_go_stale

    has_consent = tx.keeps_rule(
      "the active version changes only with its user's consent to a change list that's still true, and that misses no expectation unless it's for version 0",
      activates_only_by_consent(before, after),
    )
    proved require has_consent

    // This one is only checked. `save_pins` keeps it because no sample has been deleted since its
    // pins were worked out, and a proof about one change can't see that far back.
    tx.guard_rule(
      "only a saved sample has an expectation",
      leaves_no_stray_expectation(before, after),
    )

    // This one is proved only from a sound State, which `keeps_rule` can't say. So the proof is
    // that a new State is sound and that every change keeps it so. `skips_proof` is set only in
    // tests that break the rules on purpose, since package.stet forbids it in the program.
    active_is_saved = keeps_active_scripts(before, after)
    tx.guard_rule("the active version is a saved script", active_is_saved)
    if not tx.skips_proof {
      proved require if before.is_sound() { after.is_sound() }
      proved require if before.is_sound() { active_is_saved }
    }
  }
}

// Every user's active version is a script that they saved, or else the empty one.
spec fn State.is_sound(self) -> Bool {
  every user: User { @has_active_script(user) }
}

pub proof fn new_state_is_sound() { claim State {}.is_sound() }

fn only_adds_valid_versions(before: State, after: State) -> Bool {
  after.scripts.all_changes(before.scripts, ((user, version), earlier, later) => {
    saved = later else return true
    is_new_number = before.workbench(user).latest < version <= after.workbench(user).latest
    earlier is none and is_new_number and parser.is_valid(saved.source)
  })
    and after.workbenches.all_changes(before.workbenches, (user, _, _) => {
      after.workbench(user).latest >= before.workbench(user).latest
    })
}

fn keeps_active_scripts(before: State, after: State) -> Bool {
  after.workbenches.all_changes(before.workbenches, (user, _, _) => after.has_active_script(user))
    and after.scripts.all_changes(before.scripts, ((user, version), _, later) => {
      later is not none or version != after.active_version(user)
    })
}

fn leaves_no_stray_expectation(before: State, after: State) -> Bool {
  after.expectations.all_changes(before.expectations, (key, _, later) => {
    later is none or after.samples.has(key)
  })
    and after.samples.all_changes(before.samples, (key, _, later) => {
      later is not none or not after.expectations.has(key)
    })
}

fn makes_codes_stale(before: State, after: State) -> Bool {
  after.samples.all_changes(before.samples, ((user, _), _, _) => {
    after.workbench(user).revision > before.workbench(user).revision
  })
    and after.expectations.all_changes(before.expectations, ((user, _), _, _) => {
      after.workbench(user).revision > before.workbench(user).revision
    })
    and after.workbenches.all_changes(before.workbenches, (user, _, _) => {
      (earlier, later) = (before.workbench(user), after.workbench(user))
      later.revision > earlier.revision
        or (later.revision == earlier.revision and later.active == earlier.active)
    })
}

fn activates_only_by_consent(before: State, after: State) -> Bool {
  after.workbenches.all_changes(before.workbenches, (user, _, _) => {
    (earlier, later) = (before.workbench(user), after.workbench(user))
    if later.active == earlier.active { return true }

    ticket = after.consents.get(user)?.ticket else return false
    (ticket.user, ticket.version, ticket.revision) == (user, later.active, earlier.revision)
      and (later.active == no_rules or not ticket.has_miss)
  })
    // An edit to the samples or their expectations in the same change would make the list untrue.
    and after.samples.all_changes(before.samples, ((user, _), _, _) => {
      after.workbench(user).active == before.workbench(user).active
    })
    and after.expectations.all_changes(before.expectations, ((user, _), _, _) => {
      after.workbench(user).active == before.workbench(user).active
    })
}

fn State.workbench(self, user: User) -> Workbench { @workbenches.get(user) else Workbench {} }

fn State.make_codes_stale(edit self, user: User) {
  workbench = @workbench(user)
  @workbenches.put(user, Workbench { ..workbench, revision: workbench.revision + 1 })
}

// Whether this is `other` with the user's codes made stale, and no other difference. An edit's
// claim passes the State that it began with, apart from the tables that it's meant to change.
spec fn State.differs_only_in_stale_codes(self, other: State, user: User) -> Bool {
  was = other.workbench(user)
  @workbenches.row(user) == Workbench { ..was, revision: was.revision + 1 }
    and @workbenches.differs_only_at(other.workbenches, user)
    and identical(self, State { ..other, workbenches: @workbenches })
}

// Whether two States have the same data for this user, whatever they have for anyone else.
pub spec fn State.agrees_with(self, other: State, user: User) -> Bool {
  // This names every table, so that a new one can't be left out.
  State { workbenches, samples, scripts, expectations, consents } = self
  identical(workbenches.row(user), other.workbenches.row(user))
    and identical(consents.row(user), other.consents.row(user))
    and (every name: SampleName {
      identical(samples.row((user, name)), other.samples.row((user, name)))
    })
    and (every name: SampleName {
      identical(expectations.row((user, name)), other.expectations.row((user, name)))
    })
    and (every version: Version {
      identical(scripts.row((user, version)), other.scripts.row((user, version)))
    })
}

// Other users' rows make no difference to a walk over this user's.
pub proof fn listings_agree(a: State, b: State, user: User) {
  require a.agrees_with(b, user)
  claim identical(a.samples_of(user), b.samples_of(user)) by {
    same_members_sorted(a.samples_of(user), b.samples_of(user), (x, y) => x.0 < y.0)
  }

  claim identical(a.examples_of(user), b.examples_of(user))

  claim identical(a.saved_versions(user), b.saved_versions(user)) by {
    same_members_sorted(a.saved_versions(user), b.saved_versions(user), (x, y) => x < y)
  }
}

// ## Samples

// Returns the user's samples in the order of their names.
pub fn State.samples_of(self, user: User) -> List<(SampleName, Sample)> {
  // No sample is left out, and none is someone else's.
  claim every name: SampleName {
    if @samples.row((user, name)) is some(sample) { result.has((name, sample)) }
  }

  claim every (name, sample) in result { @samples.row((user, name)) == sample }

  // They're in order, so none is there twice.
  claim result.strictly_sorted((a, b) => a.0 < b.0)

  @samples.all().under(user).to_list().map(((key, sample)) => (key.1, sample))
}

pub fn State.sample(self, user: User, name: SampleName) -> Sample {
  @samples.get((user, name)) else fail Refusal.no_sample
}

// Nothing differs from `earlier`, except for this sample and its expectation, and that the user's
// codes are stale.
spec fn State.differs_only_in_sample(self, earlier: State, user: User, name: SampleName) -> Bool {
  @samples.differs_only_at(earlier.samples, (user, name))
    and @expectations.differs_only_at(earlier.expectations, (user, name))
    and @differs_only_in_stale_codes(
      State { ..earlier, samples: @samples, expectations: @expectations },
      user,
    )
}

// The sample that an upload replaces is never dropped, and doesn't count toward the quota.
pub fn State.drops_for(self, user: User, name: SampleName, sample: Sample) -> List<SampleName>? {
  claim identical(result, quota.drops_for(sample, @examples_of(user).filter(it => it.name != name)))

  others = @examples_of(user).filter(other => other.name != name)
  quota.drops_for(sample, others)
}

// Adds a sample, or replaces the one that has this name. Returns the recent samples that were
// dropped to make room for it.
pub fn State.put_sample(
  edit self,
  user: User,
  name: SampleName,
  sample: Sample,
) -> List<SampleName> {
  // It's refused exactly when room can't be made.
  claim if (old self).drops_for(user, name, sample) is some(needed) {
    succeeds and identical(result, needed)
  } else {
    fails Refusal.samples_full
  }

  // Nobody loses a sample that they meant to keep.
  claim every key: (User, SampleName) {
    if (old @samples).row(key) is not none and @samples.row(key) is none {
      key.0 == user and key.1.starts_with("recent-") and (old @expectations).row(key) is none
    }
  }

  // The upload is saved, the samples in the result are gone, and every other is as it was.
  claim if succeeds {
    every key: (User, SampleName) {
      identical(
        @samples.row(key),
        if key == (user, name) {
          sample
        } else if key.0 == user and result.has(key.1) {
          none
        } else {
          (old @samples).row(key)
        },
      )
    }
  }

  claim if succeeds {
    @differs_only_in_stale_codes(State { ..old self, samples: @samples }, user)
  }

  claim if fails { identical(self, old self) }

  dropped = @drops_for(user, name, sample) else fail Refusal.samples_full
  for at, other in dropped {
    invariant every key: (User, SampleName) {
      is_gone = key.0 == user and dropped[..at].has(key.1)
      identical(@samples.row(key), if is_gone { none } else { (old @samples).row(key) })
    }

    @samples.remove((user, other))
  }

  @samples.put((user, name), sample)
  @make_codes_stale(user)
  dropped
}

pub fn State.delete_sample(edit self, user: User, name: SampleName) {
  // Any sample that the user has can be deleted, and only that one goes.
  claim if old @samples.row((user, name)) is none { fails Refusal.no_sample } else { succeeds }
  claim if succeeds {
    @samples.row((user, name)) is none
      and @expectations.row((user, name)) is none
      and @differs_only_in_sample(old self, user, name)
  }

  claim if fails { identical(self, old self) }

  if not @samples.has((user, name)) { fail Refusal.no_sample }
  @samples.remove((user, name))
  @expectations.remove((user, name))
  @make_codes_stale(user)
}

// ## Expectations

pub fn State.expectation(self, user: User, name: SampleName) -> Expectation? {
  claim identical(result, @expectations.row((user, name)))

  @expectations.get((user, name))
}

// Returns the user's samples in the order of their names, each with its expectation.
pub fn State.examples_of(self, user: User) -> List<Example> {
  claim result.size == @samples_of(user).size
  claim every at, example in result {
    identical((example.name, example.sample), @samples_of(user)[at])
      and identical(example.expected, @expectations.row((user, example.name)))
  }

  @samples_of(user)
    .map(((name, sample)) => Example { name, sample, expected: @expectation(user, name) })
}

// Sets or replaces a sample's expectation, or with none, removes it.
pub fn State.set_expectation(edit self, user: User, name: SampleName, expected: Expectation?) {
  claim if old @samples.row((user, name)) is none { fails Refusal.no_sample } else { succeeds }
  claim if succeeds {
    identical(@expectations.row((user, name)), expected)
      and @differs_only_in_sample(old self, user, name)
  }

  claim identical(@samples, old @samples)
  claim if fails { identical(self, old self) }

  if not @samples.has((user, name)) { fail Refusal.no_sample }
  match expected {
    some(given) => @expectations.put((user, name), given)
    none => @expectations.remove((user, name))
  }

  @make_codes_stale(user)
}

// The expectations that a PIN has worked out, whose they are, and when it began.
pub type Pins {
  user: User,
  revision: Int,
  pub readonly expectations: List<(SampleName, Expectation)>,
}

// This runs the active script, so call it outside a change, which would hold up everyone's writes.
pub fn State.pins(self, user: User) -> Pins {
  claim succeeds == @has_active_script(user)
  claim if succeeds {
    result.user == user
      and result.revision == @workbench(user).revision
      and identical(
        result.expectations,
        expectation.pins(@script(user, @active_version(user)), @examples_of(user)),
      )
  }

  script = @script(user, @active_version(user))
  Pins {
    user,
    revision: @workbench(user).revision,
    expectations: expectation.pins(script, @examples_of(user)),
  }
}

pub fn State.save_pins(edit self, user: User, pins: Pins) {
  claim if pins.user == user and pins.revision == old @workbench(user).revision {
    succeeds
  } else {
    fails Refusal.stale_pin
  }

  // It saves them all or none, and no other expectation changes.
  claim if succeeds {
    every key: (User, SampleName) {
      identical(@expectations.row(key), (old self).after_pinning(user, pins.expectations, key))
    }
  }

  claim if succeeds {
    @differs_only_in_stale_codes(State { ..old self, expectations: @expectations }, user)
  }

  claim if fails { identical(self, old self) }

  if pins.user != user or pins.revision != @workbench(user).revision { fail Refusal.stale_pin }
  for at, (name, expected) in pins.expectations {
    invariant every key: (User, SampleName) {
      identical(
        @expectations.row(key),
        (old self).after_pinning(user, pins.expectations[..at], key),
      )
    }

    @expectations.insert((user, name), expected)
  }

  @make_codes_stale(user)
}

// A sample keeps the expectation that it has, and otherwise gets any that was pinned for it.
spec fn State.after_pinning(
  self,
  user: User,
  pinned: [(SampleName, Expectation)],
  key: (User, SampleName),
) -> Expectation? {
  existing = @expectations.row(key)
  if existing is none and key.0 == user { pin_for(key.1, pinned) } else { existing }
}

spec fn pin_for(name: SampleName, pinned: [(SampleName, Expectation)]) -> Expectation? {
  last = try pinned.last()
  if last.0 == name { last.1 } else { pin_for(name, pinned[..pinned.size - 1]) }
}

// How a version does against a user's expectations.
pub data Report { misses: List<Miss>, expected_count: Size, sample_count: Size }

pub fn State.check(self, user: User, version: Version) -> Report {
  claim succeeds == @has_version(user, version)

  // It runs that version on all the user's samples that have expectations.
  claim if succeeds {
    identical(result.misses, expectation.misses(@script(user, version), @examples_of(user)))
  }

  script = @script(user, version)
  examples = @examples_of(user)
  Report {
    misses: expectation.misses(script, examples),
    expected_count: examples.count(example => example.expected is not none),
    sample_count: examples.size,
  }
}

// ## Scripts

pub fn State.active_version(self, user: User) -> Version { @workbench(user).active }

fn State.has_version(self, user: User, version: Version) -> Bool {
  version == no_rules or @scripts.has((user, version))
}

fn State.has_active_script(self, user: User) -> Bool { @has_version(user, @active_version(user)) }

pub fn State.versions(self, user: User) -> List<Version> { [no_rules] + @saved_versions(user) }

fn State.saved_versions(self, user: User) -> List<Version> {
  claim every version: Version {
    result.has(version) == (@scripts.row((user, version)) is not none)
  }

  claim result.strictly_sorted((a, b) => a < b)
  claim result.size == @scripts.count_under(user)

  @scripts.keys_in(:under(user)).map(key => key.1)
}

pub fn State.source(self, user: User, version: Version) -> Text {
  if version == no_rules { return "" }
  saved = @scripts.get((user, version)) else fail Refusal.no_version
  saved.source
}

pub fn State.script(self, user: User, version: Version) -> Script {
  // It's what the parser makes of the text that the user saved under this number.
  claim if version == Version(0) {
    succeeds and result == parser.parse("")
  } else if @scripts.row((user, version)) is some(saved) {
    succeeds and result == parser.parse(saved.source)
  } else {
    fails Refusal.no_version
  }

  source = @source(user, version)
  parser.parse(source) catch _ { panic("a saved script has no errors") }
}

// Saves a script as a new version, which isn't active. A script with errors is refused.
pub fn State.add_script(edit self, user: User, source: Str) -> Version {
  // It's saved exactly when it has no errors and the user has fewer than 100 scripts.
  claim succeeds == (parser.is_valid(source) and old @scripts.count_under(user) < 100)
  claim if fails { identical(self, old self) }

  // The new version is the text that was sent, and nobody's active version changes.
  claim if succeeds {
    @scripts.row((user, result)) is some(saved) and saved.source == source
  }

  claim every anyone: User { @active_version(anyone) == old @active_version(anyone) }

  // No other script is replaced or dropped, and the samples stay as they were.
  claim if succeeds {
    (old @scripts).row((user, result)) is none
      and @scripts.differs_only_at(old @scripts, (user, result))
      and @workbenches.differs_only_at(old @workbenches, user)
      and identical(self, State { ..old self, scripts: @scripts, workbenches: @workbenches })
  }

  parser.check_upload(source)
  if @saved_versions(user).size >= max_scripts { fail Refusal.scripts_full }

  workbench = @workbench(user)
  version = Version(Int(workbench.latest) + 1)
  @scripts.insert((user, version), SavedScript { source })
  @workbenches.put(user, Workbench { ..workbench, latest: version })
  version
}

pub fn State.delete_script(edit self, user: User, version: Version) {
  // Any saved version but the active one can be deleted, and only that one goes.
  claim if version == Version(0) or version == old @workbench(user).active {
    fails Refusal.in_use
  } else if old @scripts.row((user, version)) is none {
    fails Refusal.no_version
  } else {
    succeeds and @scripts.row((user, version)) is none
  }

  claim if succeeds {
    @scripts.differs_only_at(old @scripts, (user, version))
      and identical(self, State { ..old self, scripts: @scripts })
  }

  claim if fails { identical(self, old self) }

  if version == no_rules or version == @active_version(user) { fail Refusal.in_use }
  if not @scripts.has((user, version)) { fail Refusal.no_version }
  @scripts.remove((user, version))
}

// ## Activation

// Says whose change list this was, for which version, and when it was made.
pub type Ticket {
  user: User,
  pub readonly version: Version,
  revision: Int,

  // Whether a new outcome in the list misses its expectation. It's kept here so that activating
  // runs no script, since every user's writes would have to wait for that.
  pub readonly has_miss: Bool,
}

// What activating a version would change. No other module can make one or edit its list.
pub type Preview {
  pub readonly changes: List<Change>,
  pub readonly sample_count: Size,
  pub readonly ticket: Ticket,
}

pub fn State.preview(self, user: User, version: Version) -> Preview {
  claim succeeds == (@has_active_script(user) and @has_version(user, version))

  // It compares the active script with the one that its ticket is for, on all the user's samples.
  claim if succeeds {
    result.changes == changes.between(
      @script(user, @active_version(user)),
      @script(user, version),
      @examples_of(user),
    )
  }

  claim if succeeds {
    result.ticket == Ticket { ..result.ticket, user, version, revision: @workbench(user).revision }
  }

  // The ticket has a miss exactly when the list does.
  claim if succeeds {
    result.ticket.has_miss == any change in result.changes { change.missed() is not none }
  }

  // If it has none, every stored sample stays where it is or goes where it's expected.
  claim if succeeds and not result.ticket.has_miss {
    every name: SampleName {
      if @samples.row((user, name)) is some(sample) {
        changes.is_harmless(
          @script(user, @active_version(user)),
          @script(user, version),
          sample,
          @expectations.row((user, name)),
        )
      }
    }
  }

  claim if succeeds { result.sample_count == @samples_of(user).size }

  current = @script(user, @active_version(user))
  proposed = @script(user, version)
  examples = @examples_of(user)
  list = changes.between(current, proposed, examples)
  has_miss = list.any(change => change.missed() is not none)
  Preview {
    changes: list,
    sample_count: examples.size,
    ticket: Ticket { user, version, revision: @workbench(user).revision, has_miss },
  }
}

pub fn State.activate(edit self, user: User, consent: Consent) {
  // A ticket works exactly when it's the user's own, it isn't stale and its version
  // hasn't been deleted, and its list has no miss or is for version 0.
  claim succeeds
    == ((old self).is_usable(consent.ticket, user)
      and (consent.ticket.version == Version(0) or not consent.ticket.has_miss))

  // Every other refusal comes first.
  claim if fails Refusal.unmet { (old self).is_usable(consent.ticket, user) }
  claim if succeeds { @active_version(user) == consent.ticket.version }

  // No script or sample changes, and nothing of anyone else's.
  claim if succeeds {
    @workbenches.differs_only_at(old @workbenches, user)
      and @consents.differs_only_at(old @consents, user)
      and identical(self, State { ..old self, workbenches: @workbenches, consents: @consents })
  }

  claim if fails { identical(self, old self) }

  Ticket { user: owner, version, revision, has_miss } = consent.ticket
  workbench = @workbench(user)
  if owner != user { fail Refusal.not_previewed }
  if revision != workbench.revision { fail Refusal.stale }
  if not @has_version(user, version) { fail Refusal.no_version }
  if has_miss and version != no_rules { fail Refusal.unmet }

  @consents.put(user, consent)
  @workbenches.put(user, Workbench { ..workbench, active: version })
  @make_codes_stale(user)
}

pub spec fn State.is_usable(self, ticket: Ticket, user: User) -> Bool {
  ticket.user == user
    and ticket.revision == @workbench(user).revision
    and @has_version(user, ticket.version)
}
