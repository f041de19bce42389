// Change lists, their codes, and activating a version.
import server/scenarios
import ../main { with_server }
import ./client {
  activate, active_version, code_for, is_refused, mail_from, preview, send, send_all, sign_in,
  upload,
}
import ./fixtures { set_up_friends }

with scenarios

test "the change list has the samples that a version would treat differently" {
  with_server(() => {
    set_up_friends("a")
    expect preview("a", 1).0 == "* mum: \"INBOX\" -> \"Friends\"\nOK changed=1 samples=2"
    expect preview("a", 0).0 == "OK changed=0 samples=2"
    expect is_refused(send("a", "CHANGES 2"), :no_version)
  })
}

test "a word that's only in a message's markup doesn't get it discarded" {
  with_server(() => {
    sign_in("a")
    html = `<style>.unsubscribe{color:gray}</style>`
      + `<p>Your <b>state</b>ment is&nbsp;ready. AT&amp;T paid &euro;5.</p>`
      + `<a href="https://bank.example/?c=sale">Open</a>`
    script = `if body contains "sale" or body contains "unsubscribe" { discard }`
    expect upload("a", "bank", "Content-Type: text/html\n\n{html}\n") == "OK"
    expect send("a", "PUTSCRIPT\n{script}\n.") == "OK 1"

    expect send("a", "TRIAL 1").lines()[0] == `* bank: "INBOX"`
    expect preview("a", 1).0 == "OK changed=0 samples=1"
    expect send("a", "GETSAMPLE bank") == "* Content-Type: text/html\n* \n* {html}\nOK"
  })
}

test "an activated version is what later ones are compared with, and can be rolled back" {
  with_server(() => {
    set_up_friends("a")
    expect activate("a", 1) == "OK"
    expect active_version("a") == "1"
    expect is_refused(send("a", "DELSCRIPT 1"), :in_use)

    expect send("a", "PUTSCRIPT\ndiscard }\n.").starts_with("ERR bad_script ")
    expect active_version("a") == "1"
    expect send("a", "PUTSCRIPT\ndiscard\n.") == "OK 2"
    expect preview("a", 2).0
      == "* boss: \"INBOX\" -> discarded\n* mum: \"Friends\" -> discarded\nOK changed=2 samples=2"

    expect activate("a", 0) == "OK"
    expect active_version("a") == "0"
  })
}

test "activation takes the code from this connection's last list, for that version" {
  with_server(() => {
    set_up_friends("a")
    sign_in("other")
    expect is_refused(send("a", "ACTIVATE 1 00000000"), :not_previewed)

    earlier_code = code_for("a", 1)
    code = code_for("a", 1)
    expect is_refused(send("a", "ACTIVATE 1 {earlier_code}"), :not_previewed)
    expect is_refused(send("a", "ACTIVATE 0 {code}"), :not_previewed)
    expect is_refused(send("other", "ACTIVATE 1 {code}"), :not_previewed)
    expect active_version("a") == "0"
    expect send("a", "ACTIVATE 1 {code}") == "OK"
  })
}

test "a list that's out of date activates nothing" {
  with_server(() => {
    set_up_friends("a")
    sign_in("other")
    for edit_request in [
      "PUTSAMPLE dad\n.",
      "PUTSAMPLE dad\nFrom: dad@home.example\n.",
      "DELSAMPLE dad",
      "EXPECT mum delivered",
      "EXPECT mum delivered",
      "UNEXPECT mum",
      "UNEXPECT mum",
    ] {
      code = code_for("a", 1)
      send_all("other", [edit_request])
      expect is_refused(send("a", "ACTIVATE 1 {code}"), :stale)
    }

    code = code_for("a", 1)
    send_all("other", ["DELSCRIPT 1"])
    expect send("other", "PUTSCRIPT\ndiscard\n.") == "OK 2"
    expect is_refused(send("a", "ACTIVATE 1 {code}"), :no_version)
    expect active_version("a") == "0"
  })
}

test "a user with no samples may activate a version, and its code works once" {
  with_server(() => {
    sign_in("a")
    expect send("a", "PUTSCRIPT\ndiscard\n.") == "OK 1"
    (list, code) = preview("a", 1)
    expect list == "OK changed=0 samples=0"
    expect send("a", "ACTIVATE 1 {code}") == "OK"
    expect is_refused(send("a", "ACTIVATE 1 {code}"), :stale)
    expect send("a", "PIN") == "OK pinned=0"
  })
}

test "a code stays good through a refused CHANGES, but not through an upload of the same bytes" {
  with_server(() => {
    sign_in("a")
    expect upload("a", "a") == "OK"
    code = code_for("a", 0)
    expect is_refused(send("a", "CHANGES 9"), :no_version)
    expect send("a", "ACTIVATE 0 {code}") == "OK"

    new_code = code_for("a", 0)
    expect upload("a", "a") == "OK"
    expect is_refused(send("a", "ACTIVATE 0 {new_code}"), :stale)
  })
}

test "a list stays good through uploads of scripts, and through other users' edits" {
  with_server(() => {
    set_up_friends("ann")
    sign_in("bob", "bob")
    code = code_for("ann", 1)
    expect upload("bob", "mum", mail_from("mum@elsewhere.example")) == "OK"
    expect send("ann", "PUTSCRIPT\ndiscard\n.") == "OK 2"
    expect send("ann", "ACTIVATE 1 {code}") == "OK"
    expect active_version("ann") == "1" and active_version("bob") == "0"
  })
}
