// These tests run the real main on a simulated network, disk and clock.
import tasks
import server/scenarios { close, kill, power_loss, set_disk_fault, start }
import ./model { Mail, Rule, Wish }
import ./refusal { Refusal }
import ./sessions { Account, Step }
import ./scenes/client {
  activate, active_version, code_for, is_refused, mail_from, mail_of_size, Person, preview,
  sample_names, send, send_all, sign_in, upload, upload_all,
}
import ./scenes/fixtures {
  friends_script, plain_names, set_up_friends, set_up_full_count, set_up_full_size,
  set_up_nearly_full_size, set_up_payslip,
}

with scenarios

pub fn with_server(scene: fn()) { with_data([], scene) }

// Runs a scene on a server whose data folder begins with these files.
pub fn with_data(files: [(Str, [u8])], scene: fn()) {
  paths = files.map(((name, _)) => "data/{name}")
  scenarios.run(
    main,
    settings: [
      "--listen",
      "127.0.0.1:8090",
      "TOKENS=ann:secret-token-of-ann,bob:secret-token-of-bob",
    ],
    files: List.filled_by(paths.size, i => (paths[i][..], files[i].1)),
    scene,
  )
}

// ## Recent samples

test "an upload of any name drops the first recent sample, which stays gone after a crash" {
  with_server(() => {
    set_up_full_count("a")
    expect upload("a", "recent-0104") == "* dropped recent-0101\nOK"
    expect upload("a", "payslip") == "* dropped recent-0102\nOK"

    kill()
    start([])
    sign_in("after")
    expect sample_names("after") == ["payslip", "recent-0103", "recent-0104"] + plain_names(197)
    expect is_refused(send("after", "GETSAMPLE recent-0101"), :no_sample)
    expect upload("after", "recent-0105") == "* dropped recent-0103\nOK"
  })
}

test "a replacement that fits drops nothing, and an upload that sorts first is kept" {
  with_server(() => {
    set_up_full_count("a")
    upload_all("a", ["recent-0103", "s001"])
    expect upload("a", "recent-0001", "Hello\n") == "* dropped recent-0101\nOK"
    expect send("a", "GETSAMPLE recent-0001") == "* Hello\nOK"
  })
}

test "dropping stops as soon as the upload fits, to the byte" {
  with_server(() => {
    for user in ["ann", "bob"] { set_up_full_size(user, user) }

    expect upload("ann", "x", mail_of_size(524_288)) == "* dropped recent-a\n* dropped recent-b\nOK"
    expect upload("bob", "x", mail_of_size(524_289))
      == "* dropped recent-a\n* dropped recent-b\n* dropped recent-c\nOK"
  })
}

test "the sample that's replaced isn't dropped, and its old bytes don't count" {
  with_server(() => {
    set_up_full_size("a")
    expect upload("a", "recent-a", mail_of_size(524_288)) == "* dropped recent-b\nOK"
    expect send("a", "SAMPLES")
      .ends_with("* recent-a 524288\n* recent-c 262144\n* recent-d 262144\nOK")
  })
}

test "if room can't be made, nothing is dropped and a code stays good" {
  with_server(() => {
    set_up_nearly_full_size("a")
    upload_all("a", ["half"], mail_of_size(524_288))
    upload_all("a", ["recent-a"], mail_of_size(262_144))
    expect send("a", "PUTSCRIPT\nkeep\n.") == "OK 1"
    code = code_for("a", 1)

    expect upload("a", "x", mail_of_size(524_289)) + "\n" == Refusal.samples_full.line()
    expect sample_names("a").has("recent-a")
    expect send("a", "ACTIVATE 1 {code}") == "OK"
  })
}

test "a name that's almost recent isn't dropped, and nor is another user's sample" {
  with_server(() => {
    for user in ["ann", "bob"] { sign_in(user, user) }
    upload_all("ann", ["Recent-1", "recent", "recent_1", "my-recent-1"] + plain_names(196))
    upload_all("bob", ["recent-1"])
    before = send("ann", "SAMPLES")

    expect upload("ann", "recent-2") + "\n" == Refusal.samples_full.line()
    expect send("ann", "SAMPLES") == before
    expect send("bob", "SAMPLES") == "* recent-1 3\nOK"
  })
}

test "an upload that drops a sample makes codes stale, and the next list is without it" {
  with_server(() => {
    set_up_full_count("a")
    sign_in("b")
    expect send("a", "PUTSCRIPT\ndiscard\n.") == "OK 1"
    code = code_for("a", 1)
    expect upload("b", "recent-0104") == "* dropped recent-0101\nOK"
    expect is_refused(send("a", "ACTIVATE 1 {code}"), :stale)

    list = preview("a", 1).0
    expect list.lines().has(`* recent-0104: "INBOX" -> discarded`)
    expect not list.contains("recent-0101")
    expect list.ends_with("\nOK changed=200 samples=200")
  })
}

test "recent samples go in the order that they're listed, even empty ones" {
  with_server(() => {
    set_up_nearly_full_size("a")
    upload_all("a", ["recent-9", "recent-10"], mail_of_size(524_288))
    upload_all("a", ["recent-", "recent-11"], "")
    expect upload("a", "x") == "* dropped recent-\n* dropped recent-10\nOK"
  })
}

test "a recent sample that has an expectation is passed over, and still blocks a version" {
  with_server(() => {
    set_up_full_count("a")
    send_all("a", ["EXPECT recent-0101 delivered"])
    expect upload("a", "recent-0104") == "* dropped recent-0102\nOK"
    expect send("a", "EXPECTS") == "* recent-0101: delivered\nOK"
    expect send("a", "PUTSCRIPT\ndiscard\n.") == "OK 1"
    expect is_refused(activate("a", 1), :unmet)
  })
}

test "after a PIN, room can't be made until an expectation is removed" {
  with_server(() => {
    set_up_full_count("a")
    expect send("a", "PIN") == "OK pinned=200"
    before = (send("a", "SAMPLES"), send("a", "EXPECTS"))
    expect is_refused(upload("a", "recent-0104"), :samples_full)
    expect (send("a", "SAMPLES"), send("a", "EXPECTS")) == before

    send_all("a", ["UNEXPECT recent-0103"])
    expect upload("a", "recent-0104") == "* dropped recent-0103\nOK"
  })
}

// ## Data from an earlier build

// These were written by a build that matched markup and refused fewer scripts, and only the zeros
// that pad them are left out. Ann has an HTML sample and two versions, of which the second is
// active.
const old_data = embed "old_data/"

// The same build wrote these. Ann has a sample named "a", and her active version is `file ".."`.
const old_dots_data = embed "old_dots_data/"

const old_script = "if subject is \"hello \" \{ discard }\nfile \"..\""

test "a version that was saved earlier can still be fetched, tried and activated" {
  with_data(old_data, () => {
    sign_in("a")
    expect send("a", "GETSCRIPT 1") == "* {old_script.replace("\n", "\n* ")}\nOK"
    expect upload("a", "hello", "Subject: hello\n\n") == "OK"
    expect send("a", "TRIAL 1 hello").lines()[0] == `* hello: ".."`
    expect activate("a", 1) == "OK"
    expect send("a", "PUTSCRIPT\n{old_script}\n.").starts_with("ERR bad_script line 1, column 15: ")

    power_loss()
    start([])
    sign_in("after")
    expect active_version("after") == "1"
  })
}

test "a version that was already active is parsed as it was, and no longer matches markup" {
  with_data(old_data, () => {
    sign_in("a")
    expect active_version("a") == "2"
    expect send("a", "GETSCRIPT 2") == "* if body contains \"sale\" \{ discard }\r# c\rkeep\nOK"
    expect preview("a", 0).0 == "OK changed=0 samples=1"

    // The comment still hides the `keep`.
    expect upload("a", "shop", "\nBig sale\n") == "OK"
    expect preview("a", 0).0 == "* shop: discarded -> \"INBOX\"\nOK changed=1 samples=2"
  })
}

test "earlier data has no expectations, and PIN can record a folder that EXPECT would refuse" {
  with_data(old_dots_data, () => {
    sign_in("a")
    expect send("a", "EXPECTS") == "OK"
    expect is_refused(send("a", `EXPECT a ".."`), :bad_outcome)
    expect send("a", "PIN") == "OK pinned=1"

    power_loss()
    start([])
    sign_in("after")
    expect send("after", "EXPECTS") == "* a: \"..\"\nOK"
    expect send("after", "CHECK 1") == "OK unmet=0 expected=1 samples=1"
  })
}

// ## Whole sessions, compared with the model

fn expect_model_reply(connection: Str, edit account: Account, step: Step) {
  reply = send(connection, account.request(step))
  compared: Text = if reply.words().list() is ["ERR", reason, ..] { "ERR {reason}" } else { reply }
  expect compared == account.reply(step, code: reply.cut_text(" code=").1 else "")
}

type Event = by_ann(Step) | by_bob(Step) | switch_version(Person, List<Rule>) | power_failure
type Events = List<Event> where it.size <= 24

test "every reply in two users' sessions is the model's" (
  mails: [Mail; 3],
  wish: Wish?,
  events: Events,
) {
  with_server(() => {
    var accounts = [Account.new(), Account.new()]
    for person in Person.all { sign_in(person.name, person.name) }
    play(edit accounts, :ann, [:put_sample(:red, mails[0]), :put_sample(:green, mails[1])])
    play(edit accounts, :bob, [:put_sample(:red, mails[2])])
    if wish is some(given) { play(edit accounts, :ann, [:set_expectation(:red, given)]) }

    for event in events {
      match event {
        :by_ann(step) => play(edit accounts, :ann, [step])
        :by_bob(step) => play(edit accounts, :bob, [step])
        :switch_version(person, rules) =>
          play(edit accounts, person, [:put_script(rules), :list_changes(1), :activate])
        :power_failure => {
          power_loss()
          start([])
          for person in Person.all {
            close(person.name)
            sign_in(person.name, person.name)
            accounts[Int(person)].reconnect()
          }
        }
      }
    }

    for person in Person.all {
      play(edit accounts, person, [
        :activate,
        :list_samples,
        :list_scripts,
        :list_expectations,
        :trial(1, none),
        :check(1),
        :list_changes(2),
      ])
    }
  })
}

fn play(edit accounts: [Account; 2], person: Person, steps: [Step]) {
  for step in steps {
    expect_model_reply(person.name, edit accounts[Int(person)], step)
  }
}

// ## Races

test "uploads at the same time get different versions" {
  with_server(() => {
    for client in 0..3 { sign_in("{client}") }
    replies = simulate(only: [], () => tasks.map_index(3, i => send("{i}", "PUTSCRIPT\nkeep\n.")))
    expect replies.sorted() == ["OK 1", "OK 2", "OK 3"]
  })
}

test "of two versions activated at once, only one gets in, since the other's list is then stale" {
  with_server(() => {
    set_up_friends("1")
    sign_in("2")
    expect send("2", "PUTSCRIPT\ndiscard\n.") == "OK 2"
    requests = [1, 2].map(version => "ACTIVATE {version} {code_for("{version}", version)}")
    replies = simulate(only: [], () => tasks.map_index(2, i => send("{i + 1}", requests[i])))

    winner = replies.find("OK") else panic("neither was activated")
    expect is_refused(replies[1 - winner], :stale)
    expect active_version("1") == "{winner + 1}"
  })
}

test "a version that's activated and deleted at once is either active or gone" {
  with_server(() => {
    set_up_friends("a")
    sign_in("b")
    code = code_for("a", 1)
    (activated, deleted) = simulate(only: [], () => {
      tasks.all(() => send("a", "ACTIVATE 1 {code}"), () => send("b", "DELSCRIPT 1"))
    })

    if activated == "OK" {
      expect is_refused(deleted, :in_use) and send("a", "SCRIPTS") == "* 0\n* 1 active\nOK"
    } else {
      expect is_refused(activated, :no_version) and deleted == "OK"
      expect send("a", "SCRIPTS") == "* 0 active\nOK"
    }
  })
}

test "a list that's made while a sample arrives either has that sample or is stale" {
  with_server(() => {
    set_up_friends("a")
    sign_in("b")
    ((list, code), _) = simulate(only: [], () => {
      tasks.all(
        () => preview("a", 1),
        () => upload_all("b", ["dad"], mail_from("dad@home.example")),
      )
    })

    reply = send("a", "ACTIVATE 1 {code}")
    expect if list.contains("* dad:") { reply == "OK" } else { is_refused(reply, :stale) }
  })
}

test "a list that's made while an expectation arrives either shows its miss or is stale" {
  with_server(() => {
    set_up_payslip("a")
    sign_in("b")
    ((list, code), _) = simulate(only: [], () => {
      tasks.all(() => preview("a", 2), () => send_all("b", ["EXPECT pay delivered"]))
    })

    reason: Refusal = if list.contains("but expected") { :unmet } else { :stale }
    expect is_refused(send("a", "ACTIVATE 2 {code}"), reason)
  })
}

test "of two PINs at once, the second finds nothing left to do" {
  with_server(() => {
    set_up_payslip("a")
    sign_in("b")
    replies = simulate(only: [], () => tasks.map(["a", "b"], name => send(name, "PIN")))
    expect replies.sorted() == ["OK pinned=0", "OK pinned=3"]
  })
}

test "a PIN that races with an EXPECT never replaces it, and saves all or nothing" {
  with_server(() => {
    set_up_payslip("a")
    sign_in("b")
    (reply, _) = simulate(only: [], () => {
      tasks.all(() => send("a", "PIN"), () => send_all("b", ["EXPECT pay delivered"]))
    })

    listing = send("a", "EXPECTS")
    if is_refused(reply, :stale) {
      expect listing == "* pay: delivered\nOK"
    } else {
      expect reply is "OK pinned=2" | "OK pinned=3"
      expect listing == "* home: \"INBOX\"\n* news: \"INBOX\"\n* pay: delivered\nOK"
    }
  })
}

test "uploads at the same time each drop a different sample, until there's none left" {
  with_server(() => {
    connections = ["a", "b", "c", "d"]
    set_up_full_count("a")
    for connection in connections[1..] { sign_in(connection) }
    replies = simulate(only: [], () => tasks.map(connections, name => upload(name, name)))

    expect replies.sorted() == [
      "* dropped recent-0101\nOK",
      "* dropped recent-0102\nOK",
      "* dropped recent-0103\nOK",
      Refusal.samples_full.line().trim_end(),
    ]

    names = sample_names("a")
    for at, name in connections { expect names.has(name) == replies[at].ends_with("OK") }
    expect names[3..] == plain_names(197)
  })
}

test "a sample that's given an expectation during an upload is either kept with it or gone" {
  with_server(() => {
    set_up_full_count("a")
    sign_in("b")
    (uploaded, expected) = simulate(only: [], () => {
      tasks.all(() => upload("a", "x"), () => send("b", "EXPECT recent-0101 delivered"))
    })

    if expected == "OK" {
      expect uploaded == "* dropped recent-0102\nOK"
      expect send("a", "EXPECTS") == "* recent-0101: delivered\nOK"
    } else {
      expect is_refused(expected, :no_sample) and uploaded == "* dropped recent-0101\nOK"
      expect send("a", "EXPECTS") == "OK"
    }
  })
}

// ## Failures

test "what was confirmed survives a power failure" {
  with_server(() => {
    set_up_friends("before")
    expect activate("before", 1) == "OK"
    send_all("before", ["DELSAMPLE boss"])
    expect send("before", "PUTSCRIPT\nstop\n.") == "OK 2"
    send_all("before", ["DELSCRIPT 2"])

    power_loss()
    start([])
    sign_in("after")
    expect send("after", "SCRIPTS") == "* 0\n* 1 active\nOK"
    expect preview("after", 0).0 == "* mum: \"Friends\" -> \"INBOX\"\nOK changed=1 samples=1"
    expect send("after", "PUTSCRIPT\nstop\n.") == "OK 3"
  })
}

test "an activation that can't be saved doesn't happen, and can be sent again" {
  with_server(() => {
    set_up_friends("a")
    code = code_for("a", 1)
    set_disk_fault(:full)
    expect is_refused(send("a", "ACTIVATE 1 {code}"), :busy)
    expect active_version("a") == "0"

    set_disk_fault(:ok)
    expect send("a", "ACTIVATE 1 {code}") == "OK"
  })
}

// Each test below runs many times, each with a different fault: a crash, a power loss, a full disk
// or a failed sync, at each write and sync in turn.

// Expects `found`, which was read after the reply, to be the state that the reply says it is.
// That's `saved` after a success, and `before` after `busy`. After `down` or no reply, it may be
// either.
fn expect_true_reply<T: Equal>(reply: Str, success: Str, before: T, saved: T, found: T) {
  if reply == success {
    expect found == saved
  } else if is_refused(reply, :busy) {
    expect found == before
  } else {
    expect reply.is_empty() or is_refused(reply, :down)
    expect found == before or found == saved
  }
}

test "whatever fails, the reply to an activation is true" {
  with_server(() => {
    set_up_friends("writer")
    code = code_for("writer", 1)
    reply = simulate(() => send("writer", "ACTIVATE 1 {code}"))

    sign_in("reader")
    expect_true_reply<Text>(reply, "OK", before: "0", saved: "1", found: active_version("reader"))
    expect send("reader", "GETSCRIPT 1") == "* {friends_script}\nOK"
  })
}

test "whatever fails, an upload and its drop are saved together or not at all, as the reply says" {
  with_server(() => {
    set_up_full_count("writer")
    before = sample_names("writer")
    saved = ["recent-0102", "recent-0103", "recent-0104"] + plain_names(197)
    reply = simulate(() => upload("writer", "recent-0104"))

    sign_in("reader")
    expect_true_reply(reply, "* dropped recent-0101\nOK", before, saved, sample_names("reader"))
  })
}

// Returns the user's samples, versions and expectations, as in "a 3, b 3; 0 active; a: delivered".
fn listings(connection: Str) -> Text {
  ["SAMPLES", "SCRIPTS", "EXPECTS"]
    .map(request => {
      lines = send(connection, request).strip_suffix("OK") else panic("{request} was refused")
      lines.lines().map(line => line.trim_prefix("* ")).join(", ")
    })
    .join("; ")
}

table Write       | request: Str           | success: Str  | listings_after: Str {
  put_sample      | "PUTSAMPLE home\n."    | "OK"          | "home 0, news 35, pay 35; 0, 1 active, 2, 3; pay: delivered"
  delete_sample   | "DELSAMPLE home"       | "OK"          | "news 35, pay 35; 0, 1 active, 2, 3; pay: delivered"
  delete_expected | "DELSAMPLE pay"        | "OK"          | "home 29, news 35; 0, 1 active, 2, 3; "
  put_script      | "PUTSCRIPT\n."         | "OK 4"        | "home 29, news 35, pay 35; 0, 1 active, 2, 3, 4; pay: delivered"
  delete_script   | "DELSCRIPT 2"          | "OK"          | "home 29, news 35, pay 35; 0, 1 active, 3; pay: delivered"
  set_expectation | "EXPECT pay discarded" | "OK"          | "home 29, news 35, pay 35; 0, 1 active, 2, 3; pay: discarded"
  unexpect        | "UNEXPECT pay"         | "OK"          | "home 29, news 35, pay 35; 0, 1 active, 2, 3; "
  pin             | "PIN"                  | "OK pinned=2" | `home 29, news 35, pay 35; 0, 1 active, 2, 3; home: "INBOX", news: "INBOX", pay: delivered`
}

test "whatever fails, any other write is saved whole or not at all, as the reply says" {
  write = each(Write.all)
  with_server(() => {
    set_up_payslip("writer")
    send_all("writer", ["EXPECT pay delivered"])
    before = listings("writer")
    reply = simulate(() => send("writer", write.request))

    sign_in("reader")
    expect_true_reply(reply, write.success, before, write.listings_after, listings("reader"))
  })
}
