// Handles one connection. A write gets its reply only once it's on disk, and a read sees only
// what's on disk.
import cores
import error
import net
import scan { ParseError }
import server/auth_throttle
import server/config
import server/listener { Connection, EndReason }
import server/rules
import server/slots
import ./offer { Offer }
import ./protocol { Request, Update }
import ./refusal { Refusal }
import ./replies
import ./sample { SampleName }
import ./script { Version }
import ./state { database, Pins, Preview, Report, State, User }

const max_line_size = 1_024
const max_wait_for_turn = 1m

// The listener's places are shared, so one user mustn't be able to take them all.
const connections_per_user: slots.Limit = slots.Limit { name: "connections", max_per_key: 16 }

pub const options: listener.Options = listener.Options {
  idle_timeout: 30m,  // A person may be reading a reply.
  request_read_timeout: 10m,
  shutdown_timeout: 4s,
  memory_per_connection: 4 * sample.max_message_size,
}

pub fn handle_connection(edit connection: Connection, tokens: config.Tokens) {
  serve(edit connection, tokens) catch Refusal(reason) { connection.send(reason.line()) }
}

pub fn send_goodbye(socket: net.Conn, reason: EndReason) {
  match reason {
    :full => _ = Net.write(socket, Refusal.busy.line())
    :too_long => _ = Net.write(socket, Refusal.too_long.line())
    :draining | :idle | :stopped(_) | :closed | :aborted => {}
  }
}

// Fails with a Refusal that ends the connection.
fn serve(edit connection: Connection, tokens: config.Tokens) {
  // Every request is answered for the user who signed in.
  claim before replies.to_update(user: asker) { sign_in returned asker }
  claim before replies.to_pin(user: asker) { sign_in returned asker }
  claim before replies.to_lookup(user: asker) { sign_in returned asker }
  claim before replies.trial_inputs(user: asker) { sign_in returned asker }
  claim before State.examples_of(user: asker) { sign_in returned asker }
  claim before State.check(user: asker) { sign_in returned asker }
  claim before State.pins(user: asker) { sign_in returned asker }
  claim before State.preview(user: asker) { sign_in returned asker }

  // An update is the one that the client just asked for, and its offer is from this connection.
  claim before save_update(offer: held, update: asked) {
    last protocol.parse_request returned parsed
      and parsed == :update(asked)
      and (if held is some(seen) { send_list returned seen })
  }

  // Pins are saved only if the client just asked for a PIN.
  claim before save_pins(_, _) { last protocol.parse_request returned :pin }

  // A check or a change list is for the version that the client just asked about.
  claim before State.check(version: asked) {
    last protocol.parse_request returned :check(parsed) and parsed == asked
  }

  claim before State.preview(version: asked) {
    last protocol.parse_request returned :list_changes(parsed) and parsed == asked
  }

  user = sign_in(edit connection, tokens)
  slots.try_run(connections_per_user, Text(user), () => {
    connection.send("OK {Text(user)}\n")
    answer_requests(edit connection, user)
  }) else fail Refusal.crowded
}

fn answer_requests(edit connection: Connection, user: User) {
  var offer: Offer? = none
  loop {
    connection.mark_idle()
    line = connection.read_line(max_line_size)
    (first, arguments) = protocol.cut_word(line)
    if first.is_empty() { continue }

    // A misspelled upload ends the connection, so that its text isn't run as commands. For the same
    // reason, an upload is read before its arguments are checked.
    verb = protocol.parse_verb(first.utf8_lossy()) else fail Refusal.unknown
    upload = if verb.max_upload is some(limit) { read_upload(edit connection, limit) } else { [] }

    {
      request = protocol.parse_request(verb, arguments)
      respond(edit connection, user, edit offer, request, upload)
      if request is :quit { return }
    } catch failure {
      match failure {
        Refusal(:down) => fail Refusal.down
        Refusal(reason) => connection.send(reason.line())
        ParseError(mistake) => connection.send(refusal.bad_script_line(mistake))
        EndReason(reason) => fail reason
      }
    }
  }
}

fn sign_in(edit connection: Connection, tokens: config.Tokens) -> User {
  claim if succeeds {
    any auth_throttle.verify_token_text(_, _, _) returned :valid(name) { result == User(name) }
  }

  connection.mark_idle()
  line = connection.read_line(max_line_size).utf8_lossy()
  token = protocol.parse_auth(line) else fail Refusal.denied
  match auth_throttle.verify_token_text(connection.socket, token, tokens) {
    :valid(name) => User(name)
    :invalid => fail Refusal.denied
    :try_later => fail Refusal.busy
  }
}

// Reads lines up to one that has just a dot. As in SMTP, a dot at the start of any other line is
// dropped. Line endings are kept as they were sent.
fn read_upload(edit connection: Connection, max_size: Size) -> List<u8> {
  var upload = List<u8>()
  loop {
    line = connection.read_until('\n', max_size + 1)
    if line == "." or line == ".\r" { return upload }

    upload.extend(line.strip_prefix(".") else line[..])
    upload.push('\n')
    if upload.size > max_size { fail EndReason.too_long }
  }
}

fn respond(
  edit connection: Connection,
  user: User,
  edit offer: Offer?,
  request: Request,
  upload: List<u8>,
) {
  match request {
    :update(update) => connection.send(save_update(user, offer, update, Frozen.of(upload)))
    :lookup(lookup) => connection.send(replies.to_lookup(database.state(), user, lookup))
    :list_expectations => send_expectations(edit connection, user)
    :pin => {
      reply = in_turn(edit connection, user, _ => pin(user))
      connection.send(reply)
    }
    :trial(version, only) =>
      in_turn(edit connection, user, client => send_trials(edit client, user, version, only))
    :check(version) =>
      in_turn(edit connection, user, client => send_check(edit client, user, version))
    :list_changes(version) =>
      offer = in_turn(edit connection, user, client => send_changes(edit client, user, version))
    :quit => connection.send("OK\n")
  }
}

// These are sent a line at a time, since all of them together can be very large.
fn send_expectations(edit connection: Connection, user: User) {
  examples = database.state().examples_of(user)
  for example in examples {
    expected = example.expected else continue
    connection.send(replies.expectation_line(example.name, expected))
  }

  connection.send("OK\n")
}

// This keeps its turn until it has saved, so that the next request in line sees what it pinned.
fn pin(user: User) -> Text {
  state = database.state()
  pins = cores.compute(() => state.pins(user)) else fail Refusal.busy
  save_pins(user, pins)
}

// Each sample's lines are sent as they're ready, since all of them together can be very large.
fn send_trials(edit connection: Connection, user: User, version: Version, only: SampleName?) {
  (script, examples) = replies.trial_inputs(database.state(), user, version, only)
  for example in examples {
    lines = cores.compute(() => replies.trial_lines(script, example)) else fail Refusal.busy
    connection.send(lines)
  }

  connection.send("OK\n")
}

fn send_check(edit connection: Connection, user: User, version: Version) {
  claim before send_report(report: sent) {
    any State.check(version: asked) returned made { asked == version and identical(made, sent) }
  }

  state = database.state()
  report = cores.compute(() => state.check(user, version)) else fail Refusal.busy
  send_report(edit connection, report)
}

fn send_report(edit connection: Connection, report: Report) {
  claim if succeeds {
    every miss in report.misses { was_sent(replies.miss_line(miss)) }
  }

  for miss in report.misses { connection.send(replies.miss_line(miss)) }

  connection.send(replies.end_of_check(report))
}

fn send_changes(edit connection: Connection, user: User, version: Version) -> Offer {
  claim before send_list(preview: sent) {
    any State.preview(version: asked) returned made { asked == version and identical(made, sent) }
  }

  state = database.state()
  preview = cores.compute(() => state.preview(user, version)) else fail Refusal.busy
  send_list(edit connection, preview)
}

fn send_list(edit connection: Connection, preview: Preview) -> Offer {
  // The code isn't even made until each line of its list has been sent.
  claim before Offer.new(_) {
    every change in preview.changes { was_sent(replies.change_line(change)) }
  }

  claim if succeeds {
    result.ticket == preview.ticket and was_sent(replies.end_of_changes(preview, result))
  }

  for change in preview.changes { connection.send(replies.change_line(change)) }

  offer = Offer.new(preview.ticket)
  connection.send(replies.end_of_changes(preview, offer))
  offer
}

spec fn was_sent(line: Str) -> Bool {
  any Connection.send(_, sent) returned _ { sent == line }
}

// Running scripts can take long and use much memory, so each user does it one request at a time.
fn in_turn<T, E>(
  edit connection: Connection,
  user: User,
  work: fn(edit Connection) -> T fails E,
) -> T {
  // Replies are held back while more requests are waiting to be read. Without this, the client
  // wouldn't get its earlier replies until this request had waited for its turn and run.
  connection.flush()
  slots.run_when_free(Text(user), () => 1, max_wait_for_turn, () => work(edit connection))
    else fail Refusal.busy
}

// Makes the update on a draft of the State, and returns its reply once the edits are on disk. If it
// fails, they're discarded.
fn save_update(user: User, offer: Offer?, update: Update, upload: Frozen<List<u8>>) -> Text {
  claim before replies.to_update(_, asker, held, asked, _) {
    asker == user and held == offer and asked == update
  }

  database.change(rules.no_caller(), (state, _) => {
    replies.to_update(edit state, user, offer, update, upload)
  }) catch error.Error(failure) {
    fail report_unsaved(failure)
  }
}

// Does the same for what a PIN has worked out.
fn save_pins(user: User, pins: Pins) -> Text {
  claim before replies.to_pin(_, asker, saved) { asker == user and saved == pins }

  database.change(rules.no_caller(), (state, _) => {
    replies.to_pin(edit state, user, pins)
  }) catch error.Error(failure) {
    fail report_unsaved(failure)
  }
}

// Logs why the store didn't confirm a change, and returns what the client is told.
fn report_unsaved(failure: error.Error) -> Refusal {
  Log.line("can't save a change: {failure}")
  if failure.had_no_effect() { :busy } else { :down }
}
