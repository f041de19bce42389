// What survives a crash or a failing disk, and whether the reply was true.
import server/scenarios { power_loss, set_disk_fault, start }
import ../main { with_server }
import ./client {
  activate, active_version, code_for, is_refused, preview, sample_names, send, send_all, sign_in,
  upload,
}
import ./fixtures { friends_script, plain_names, set_up_friends, set_up_full_count, set_up_payslip }

with scenarios

test "what was confirmed survives a power failure" {
  with_server(() => {
    set_up_friends("before")
    expect activate("before", 1) == "OK"
    send_all("before", ["DELSAMPLE boss"])
    expect send("before", "PUTSCRIPT\nstop\n.") == "OK 2"
    send_all("before", ["DELSCRIPT 2"])

    power_loss()
    start([])
    sign_in("after")
    expect send("after", "SCRIPTS") == "* 0\n* 1 active\nOK"
    expect preview("after", 0).0 == "* mum: \"Friends\" -> \"INBOX\"\nOK changed=1 samples=1"
    expect send("after", "PUTSCRIPT\nstop\n.") == "OK 3"
  })
}

test "an activation that can't be saved doesn't happen, and can be sent again" {
  with_server(() => {
    set_up_friends("a")
    code = code_for("a", 1)
    set_disk_fault(:full)
    expect is_refused(send("a", "ACTIVATE 1 {code}"), :busy)
    expect active_version("a") == "0"

    set_disk_fault(:ok)
    expect send("a", "ACTIVATE 1 {code}") == "OK"
  })
}

// Each test below runs many times, each with a different fault: a crash, a power loss, a full disk
// or a failed sync, at each write and sync in turn.

// Expects `found`, which was read after the reply, to be the state that the reply says it is.
// That's `saved` after a success, and `before` after `busy`. After `down` or no reply, it may be
// either.
fn expect_true_reply<T: Equal>(reply: Str, success: Str, before: T, saved: T, found: T) {
  if reply == success {
    expect found == saved
  } else if is_refused(reply, :busy) {
    expect found == before
  } else {
    expect reply.is_empty() or is_refused(reply, :down)
    expect found == before or found == saved
  }
}

test "whatever fails, the reply to an activation is true" {
  with_server(() => {
    set_up_friends("writer")
    code = code_for("writer", 1)
    reply = simulate(() => send("writer", "ACTIVATE 1 {code}"))

    sign_in("reader")
    expect_true_reply<Text>(reply, "OK", before: "0", saved: "1", found: active_version("reader"))
    expect send("reader", "GETSCRIPT 1") == "* {friends_script}\nOK"
  })
}

test "whatever fails, an upload and its drop are saved together or not at all, as the reply says" {
  with_server(() => {
    set_up_full_count("writer")
    before = sample_names("writer")
    saved = ["recent-0102", "recent-0103", "recent-0104"] + plain_names(197)
    reply = simulate(() => upload("writer", "recent-0104"))

    sign_in("reader")
    expect_true_reply(reply, "* dropped recent-0101\nOK", before, saved, sample_names("reader"))
  })
}

// Returns the user's samples, versions and expectations, as in "a 3, b 3; 0 active; a: delivered".
fn listings(connection: Str) -> Text {
  ["SAMPLES", "SCRIPTS", "EXPECTS"]
    .map(request => {
      lines = send(connection, request).strip_suffix("OK") else panic("{request} was refused")
      lines.lines().map(line => line.trim_prefix("* ")).join(", ")
    })
    .join("; ")
}

table Write       | request: Str           | success: Str  | listings_after: Str {
  put_sample      | "PUTSAMPLE home\n."    | "OK"          | "home 0, news 35, pay 35; 0, 1 active, 2, 3; pay: delivered"
  delete_sample   | "DELSAMPLE home"       | "OK"          | "news 35, pay 35; 0, 1 active, 2, 3; pay: delivered"
  delete_expected | "DELSAMPLE pay"        | "OK"          | "home 29, news 35; 0, 1 active, 2, 3; "
  put_script      | "PUTSCRIPT\n."         | "OK 4"        | "home 29, news 35, pay 35; 0, 1 active, 2, 3, 4; pay: delivered"
  delete_script   | "DELSCRIPT 2"          | "OK"          | "home 29, news 35, pay 35; 0, 1 active, 3; pay: delivered"
  set_expectation | "EXPECT pay discarded" | "OK"          | "home 29, news 35, pay 35; 0, 1 active, 2, 3; pay: discarded"
  unexpect        | "UNEXPECT pay"         | "OK"          | "home 29, news 35, pay 35; 0, 1 active, 2, 3; "
  pin             | "PIN"                  | "OK pinned=2" | `home 29, news 35, pay 35; 0, 1 active, 2, 3; home: "INBOX", news: "INBOX", pay: delivered`
}

test "whatever fails, any other write is saved whole or not at all, as the reply says" {
  write = each(Write.all)
  with_server(() => {
    set_up_payslip("writer")
    send_all("writer", ["EXPECT pay delivered"])
    before = listings("writer")
    reply = simulate(() => send("writer", write.request))

    sign_in("reader")
    expect_true_reply(reply, write.success, before, write.listings_after, listings("reader"))
  })
}
