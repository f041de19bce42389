// Requests that are sent at the same time, in every order that the simulation finds.
import tasks
import server/scenarios
import ../main { with_server }
import ../refusal { Refusal }
import ./client {
  active_version, code_for, is_refused, mail_from, preview, sample_names, send, send_all, sign_in,
  upload, upload_all,
}
import ./fixtures { plain_names, set_up_friends, set_up_full_count, set_up_payslip }

with scenarios

test "uploads at the same time get different versions" {
  with_server(() => {
    for client in 0..3 { sign_in("{client}") }
    replies = simulate(only: [], () => tasks.map_index(3, i => send("{i}", "PUTSCRIPT\nkeep\n.")))
    expect replies.sorted() == ["OK 1", "OK 2", "OK 3"]
  })
}

test "of two versions activated at once, only one gets in, since the other's list is then stale" {
  with_server(() => {
    set_up_friends("1")
    sign_in("2")
    expect send("2", "PUTSCRIPT\ndiscard\n.") == "OK 2"
    requests = [1, 2].map(version => "ACTIVATE {version} {code_for("{version}", version)}")
    replies = simulate(only: [], () => tasks.map_index(2, i => send("{i + 1}", requests[i])))

    winner = replies.find("OK") else panic("neither was activated")
    expect is_refused(replies[1 - winner], :stale)
    expect active_version("1") == "{winner + 1}"
  })
}

test "a version that's activated and deleted at once is either active or gone" {
  with_server(() => {
    set_up_friends("a")
    sign_in("b")
    code = code_for("a", 1)
    (activated, deleted) = simulate(only: [], () => {
      tasks.all(() => send("a", "ACTIVATE 1 {code}"), () => send("b", "DELSCRIPT 1"))
    })

    if activated == "OK" {
      expect is_refused(deleted, :in_use) and send("a", "SCRIPTS") == "* 0\n* 1 active\nOK"
    } else {
      expect is_refused(activated, :no_version) and deleted == "OK"
      expect send("a", "SCRIPTS") == "* 0 active\nOK"
    }
  })
}

test "a list that's made while a sample arrives either has that sample or is stale" {
  with_server(() => {
    set_up_friends("a")
    sign_in("b")
    ((list, code), _) = simulate(only: [], () => {
      tasks.all(
        () => preview("a", 1),
        () => upload_all("b", ["dad"], mail_from("dad@home.example")),
      )
    })

    reply = send("a", "ACTIVATE 1 {code}")
    expect if list.contains("* dad:") { reply == "OK" } else { is_refused(reply, :stale) }
  })
}

test "a list that's made while an expectation arrives either shows its miss or is stale" {
  with_server(() => {
    set_up_payslip("a")
    sign_in("b")
    ((list, code), _) = simulate(only: [], () => {
      tasks.all(() => preview("a", 2), () => send_all("b", ["EXPECT pay delivered"]))
    })

    reason: Refusal = if list.contains("but expected") { :unmet } else { :stale }
    expect is_refused(send("a", "ACTIVATE 2 {code}"), reason)
  })
}

test "of two PINs at once, the second finds nothing left to do" {
  with_server(() => {
    set_up_payslip("a")
    sign_in("b")
    replies = simulate(only: [], () => tasks.map(["a", "b"], name => send(name, "PIN")))
    expect replies.sorted() == ["OK pinned=0", "OK pinned=3"]
  })
}

test "a PIN that races with an EXPECT never replaces it, and saves all or nothing" {
  with_server(() => {
    set_up_payslip("a")
    sign_in("b")
    (reply, _) = simulate(only: [], () => {
      tasks.all(() => send("a", "PIN"), () => send_all("b", ["EXPECT pay delivered"]))
    })

    listing = send("a", "EXPECTS")
    if is_refused(reply, :stale) {
      expect listing == "* pay: delivered\nOK"
    } else {
      expect reply is "OK pinned=2" | "OK pinned=3"
      expect listing == "* home: \"INBOX\"\n* news: \"INBOX\"\n* pay: delivered\nOK"
    }
  })
}

test "uploads at the same time each drop a different sample, until there's none left" {
  with_server(() => {
    connections = ["a", "b", "c", "d"]
    set_up_full_count("a")
    for connection in connections[1..] { sign_in(connection) }
    replies = simulate(only: [], () => tasks.map(connections, name => upload(name, name)))

    expect replies.sorted() == [
      "* dropped recent-0101\nOK",
      "* dropped recent-0102\nOK",
      "* dropped recent-0103\nOK",
      Refusal.samples_full.line().trim_end(),
    ]

    names = sample_names("a")
    for at, name in connections { expect names.has(name) == replies[at].ends_with("OK") }
    expect names[3..] == plain_names(197)
  })
}

test "a sample that's given an expectation during an upload is either kept with it or gone" {
  with_server(() => {
    set_up_full_count("a")
    sign_in("b")
    (uploaded, expected) = simulate(only: [], () => {
      tasks.all(() => upload("a", "x"), () => send("b", "EXPECT recent-0101 delivered"))
    })

    if expected == "OK" {
      expect uploaded == "* dropped recent-0102\nOK"
      expect send("a", "EXPECTS") == "* recent-0101: delivered\nOK"
    } else {
      expect is_refused(expected, :no_sample) and uploaded == "* dropped recent-0101\nOK"
      expect send("a", "EXPECTS") == "OK"
    }
  })
}
