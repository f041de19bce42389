// What `TRIAL` shows, and how requests that run scripts take turns.
import server/scenarios { close, wait, write_bytes }
import ../main { with_server }
import ../refusal { Refusal }
import ./client { is_refused, preview, send, sign_in, upload }
import ./fixtures { set_up_friends, set_up_stuck_trial }

with scenarios

test "a trial explains every sample, or just one, and activates nothing" {
  with_server(() => {
    set_up_friends("a")
    expect send("a", "TRIAL 1") == """
      * boss: "INBOX"
      *   line 1: from ends with "@home.example"? no, it has "boss@work.example"
      *   line 1: this branch is skipped
      *   no action claims it, so it stays in the inbox
      * mum: "Friends"
      *   line 1: from ends with "@home.example"? yes, it has "mum@home.example"
      *   line 1: this branch is taken
      *   line 1: file "Friends"
      OK
      """
    expect send("a", "TRIAL 0 mum")
      == "* mum: \"INBOX\"\n*   no action claims it, so it stays in the inbox\nOK"
    expect send("a", "SCRIPTS") == "* 0 active\n* 1\nOK"

    expect is_refused(send("a", "TRIAL 2"), :no_version)
    expect is_refused(send("a", "TRIAL 1 dad"), :no_sample)
  })
}

test "a trial uses only the caller's own scripts and samples" {
  with_server(() => {
    set_up_friends("ann")
    sign_in("bob", "bob")
    expect send("bob", "TRIAL 0") == "OK"
    expect is_refused(send("bob", "TRIAL 1"), :no_version)
    expect is_refused(send("bob", "TRIAL 0 mum"), :no_sample)
  })
}

test "a message from an mbox file is tried without its first line, and with no warning" {
  (condition, outcome) = each((`subject is "Hi"`, `"INBOX"`), ("from exists", "discarded"))
  with_server(() => {
    sign_in("a")
    expect upload("a", "a", "From ann@x Mon Jan  4 10:00:00 2027\nSubject: Hi\n\nHello\n") == "OK"
    expect send("a", "PUTSCRIPT\nif {condition} \{ keep } else \{ discard }\n.") == "OK 1"

    trial = send("a", "TRIAL 1")
    expect trial.starts_with("* a: {outcome}\n") and not trial.contains("warning")
  })
}

test "a client that stops reading a trial holds up its own user's trials, and nobody else's" {
  with_server(() => {
    sign_in("waiting")
    sign_in("bob", "bob")
    set_up_stuck_trial("stuck")

    expect write_bytes("waiting", "TRIAL 0 s0\n", 5s).bytes().is_empty()
    expect write_bytes("bob", "TRIAL 0\n", 1s).bytes() == "OK\n"

    close("stuck")
    expect send("waiting", "").ends_with("so it stays in the inbox\nOK")
  })
}

test "a request that waits for its turn doesn't hold back the replies before it" {
  request = each("TRIAL 0", "CHANGES 0", "CHECK 0", "PIN")
  with_server(() => {
    sign_in("waiting")
    set_up_stuck_trial("stuck")
    expect write_bytes("waiting", "EXPECTS\n{request}\n", 5s).bytes() == "OK\n"
  })
}

test "a request that has waited a minute for its turn is refused, and can be sent again" {
  with_server(() => {
    for connection in ["also stuck", "waiting"] { sign_in(connection) }
    set_up_stuck_trial("stuck")

    // This one gets the next turn, and keeps it for another minute.
    wait(20s)
    _ = write_bytes("also stuck", "TRIAL 1\n", 0s)
    wait(20s)

    expect write_bytes("waiting", "CHANGES 1\n", 59s).bytes().is_empty()
    expect write_bytes("waiting", "", 2s).bytes() == Refusal.busy.line()
    expect preview("waiting", 1).0 == "OK changed=0 samples=40"
  })
}
