// `EXPECT`, `CHECK` and `PIN`, and how expectations hold back an activation.
import server/scenarios { close, power_loss, start, write_bytes }
import ../main { with_server }
import ../refusal { Refusal }
import ./client {
  activate, active_version, code_for, is_refused, mail_from, preview, send, send_all, sign_in,
  upload,
}
import ./fixtures { set_up_payslip, set_up_stuck_trial }

with scenarios

test "expectations are set, listed, replaced and removed" {
  with_server(() => {
    set_up_payslip("a")
    send_all("a", ["EXPECT pay Delivered", " expect\tnews  DISCARDED \r", "UNEXPECT home"])
    expect send("a", "EXPECTS") == "* news: discarded\n* pay: delivered\nOK"
    send_all("a", ["EXPECT pay \"# a\" \t\"delivered\"", "UNEXPECT news"])
    expect send("a", "EXPECTS") == "* pay: \"# a\" \"delivered\"\nOK"
  })
}

test "the order, repeats and spellings of expected folders don't matter, but their spaces do" {
  with_server(() => {
    set_up_payslip("a")
    send_all("a", [`EXPECT home "Work" "inbox" "Two  spaces" "INBOX" "a \"b\""`])
    expect send("a", "EXPECTS").lines() == [`* home: "INBOX" "Two  spaces" "Work" "a \"b\""`, "OK"]
    send_all("a", ["EXPECT home \"e\u{301}\" \"\u{e9}\""])
    expect send("a", "EXPECTS") == "* home: \"\u{e9}\"\nOK"
  })
}

test "a refused request about expectations changes nothing, and spoils no code" {
  with_server(() => {
    set_up_payslip("a")
    code = code_for("a", 3)
    for request in [
      "EXPECT", "EXPECT pay", "EXPECT a/b ", "UNEXPECT", "UNEXPECT pay x", "EXPECTS x", "PIN pay",
    ] {
      expect is_refused(send("a", request), :usage)
    }

    for fault in [
      "Work",
      `"Work`,
      `""`,
      `"a/../b"`,
      `discarded "Work"`,
      `"Work" delivered`,
      "delivered delivered",
      `"a""b"`,
      `"a", "b"`,
      `"a" # b`,
      "#",
      `"a\n"`,
      `" a"`,
      "\"a\tb\"",
      "\"a\u{202e}\"",
      "\u{b}",
      "\u{feff}\"a\"",
    ] {
      expect is_refused(send("a", "EXPECT pay {fault}"), :bad_outcome)
      expect is_refused(send("a", "EXPECT nosuch {fault}"), :bad_outcome)
      expect is_refused(send("a", "EXPECT a/b {fault}"), :bad_name)
    }

    expect is_refused(send("a", "EXPECT nosuch delivered"), :no_sample)
    expect is_refused(send("a", "UNEXPECT nosuch"), :no_sample)
    expect is_refused(send("a", "CHECK 9"), :no_version)
    expect send("a", "CHECK 2") == "OK unmet=0 expected=0 samples=3"
    expect send("a", "EXPECTS") == "OK"
    expect send("a", "ACTIVATE 3 {code}") == "OK"
  })
}

test "an expected folder has to be UTF-8, though it may have U+FFFD" {
  with_server(() => {
    set_up_payslip("a")
    latin_1: [u8; 1] = [0xe9]
    expect write_bytes("a", concat(["EXPECT pay \"", latin_1, "\"\n"]), 5s).bytes()
      == Refusal.bad_outcome.line()
    expect write_bytes("a", concat(["EXPECT ", latin_1, " ", latin_1, "\n"]), 5s).bytes()
      == Refusal.bad_name.line()
    send_all("a", ["EXPECT pay \"\u{fffd}\""])
  })
}

test "replacing a sample keeps its expectation, and deleting it removes it" {
  with_server(() => {
    set_up_payslip("a")
    send_all("a", [`EXPECT pay "Work"`])
    expect upload("a", "pay", mail_from("no-reply@payroll.example")) == "OK"
    expect send("a", "EXPECTS") == "* pay: \"Work\"\nOK"
    expect send("a", "CHECK 1").lines()
      == [`* pay: "INBOX", but expected "Work"`, "OK unmet=1 expected=1 samples=3"]

    send_all("a", ["DELSAMPLE pay"])
    expect upload("a", "pay", mail_from("no-reply@payroll.example")) == "OK"
    expect send("a", "EXPECTS") == "OK"
  })
}

test "a check lists just the samples whose expectations a version misses" {
  with_server(() => {
    set_up_payslip("a")
    send_all("a", ["EXPECT pay Delivered", "EXPECT news discarded"])
    expect send("a", "CHECK 1").lines()
      == [`* news: "INBOX", but expected discarded`, "OK unmet=1 expected=2 samples=3"]
    expect send("a", "CHECK 3") == "OK unmet=0 expected=2 samples=3"

    send_all("a", [`EXPECT news "discarded"`, `EXPECT pay "Work" "INBOX"`])
    expect send("a", "CHECK 3") == """
      * news: discarded, but expected "discarded"
      * pay: "Work", but expected "INBOX" "Work"
      OK unmet=2 expected=2 samples=3
      """
  })
}

test "expected folders are met in any order, but not with one more" {
  with_server(() => {
    set_up_payslip("a")
    expect send("a", "PUTSCRIPT\nkeep file \"Work\"\n.") == "OK 4"
    send_all("a", [`EXPECT home "INBOX" "Work"`, `EXPECT news "Work" "inbox"`, `EXPECT pay "Work"`])
    expect send("a", "CHECK 4").lines()
      == [`* pay: "INBOX" "Work", but expected "Work"`, "OK unmet=1 expected=3 samples=3"]
  })
}

test "a sample's trial ends by saying whether its expectation is met" {
  with_server(() => {
    set_up_payslip("a")
    plain = send("a", "TRIAL 1 pay").trim_suffix("OK")
    send_all("a", [`EXPECT pay "Work" "INBOX"`])
    expect send("a", "TRIAL 1 pay") == "{plain}*   expected \"INBOX\" \"Work\": not met\nOK"
    send_all("a", [`EXPECT pay "Work"`])
    expect send("a", "TRIAL 1 pay") == "{plain}*   expected \"Work\": met\nOK"
  })
}

test "a change list marks each new outcome that misses its expectation" {
  with_server(() => {
    set_up_payslip("a")
    send_all("a", ["EXPECT pay Delivered", "EXPECT news discarded", `EXPECT home "Family"`])
    expect preview("a", 2).0 == """
      * news: "INBOX" -> discarded
      * pay: "Work" -> discarded, but expected delivered
      OK changed=2 samples=3
      """
  })
}

test "a version that would discard the payslip isn't activated" {
  with_server(() => {
    set_up_payslip("a")
    send_all("a", ["EXPECT pay Delivered", "EXPECT news discarded"])
    code = code_for("a", 2)
    for _ in 0..2 { expect is_refused(send("a", "ACTIVATE 2 {code}"), :unmet) }
    expect is_refused(send("a", "ACTIVATE 2 wrong"), :not_previewed)
    send_all("a", ["DELSCRIPT 2"])
    expect is_refused(send("a", "ACTIVATE 2 {code}"), :no_version)
    expect active_version("a") == "1"

    expect activate("a", 3) == "OK"
    expect is_refused(activate("a", 1), :unmet)  // Having been active before is no excuse.
  })
}

test "a missed expectation is an obstacle only if its sample moves" {
  with_server(() => {
    set_up_payslip("a")
    send_all("a", [`EXPECT home "Family"`, `EXPECT news "Shops"`])
    code = code_for("a", 3)
    expect is_refused(send("a", "ACTIVATE 3 {code}"), :unmet)
    send_all("a", ["UNEXPECT news"])
    expect is_refused(send("a", "ACTIVATE 3 {code}"), :stale)
    expect activate("a", 3) == "OK"
    expect send("a", "CHECK 3").lines()
      == [`* home: "INBOX", but expected "Family"`, "OK unmet=1 expected=1 samples=3"]
  })
}

test "version 0 may miss an expectation, but needs its code, and another empty script may not" {
  with_server(() => {
    set_up_payslip("a")
    send_all("a", [`EXPECT pay "Work"`])
    expect send("a", "PUTSCRIPT\n.") == "OK 4"
    expect is_refused(activate("a", 4), :unmet)
    expect is_refused(send("a", "ACTIVATE 0 {code_for("a", 4)}"), :not_previewed)
    expect activate("a", 0) == "OK"
  })
}

test "an expectation from another connection holds too" {
  with_server(() => {
    set_up_payslip("a")
    sign_in("b")
    code = code_for("a", 2)
    send_all("b", ["EXPECT pay delivered"])
    expect is_refused(send("a", "ACTIVATE 2 {code}"), :stale)
    expect is_refused(activate("a", 2), :unmet)
  })
}

test "PIN fills in the missing expectations, which are private and survive a crash" {
  with_server(() => {
    set_up_payslip("a")
    send_all("a", ["EXPECT news discarded"])
    for count in [2, 0] {
      code = code_for("a", 3)
      expect send("a", "PIN") == "OK pinned={count}"
      expect is_refused(send("a", "ACTIVATE 3 {code}"), :stale)
    }

    power_loss()
    start([])
    for user in ["ann", "bob"] { sign_in(user, user) }
    listing = "* home: \"INBOX\"\n* news: discarded\n* pay: \"Work\"\nOK"
    expect send("ann", "EXPECTS") == listing
    (list, code) = preview("ann", 0)
    expect list.lines()
      == [`* pay: "Work" -> "INBOX", but expected "Work"`, "OK changed=1 samples=3"]
    expect send("ann", "ACTIVATE 0 {code}") == "OK"
    expect send("ann", "EXPECTS") == listing

    expect upload("bob", "pay", mail_from("no-reply@work.example")) == "OK"
    expect send("bob", "EXPECTS") == "OK"
  })
}

test "CHECK and PIN wait for their user's trial, and for nobody else's" {
  (request, reply) = each(("CHECK 1", "OK unmet=0 expected=1 samples=40"), ("PIN", "OK pinned=39"))
  with_server(() => {
    for connection in ["waiting", "other"] { sign_in(connection) }
    sign_in("bob", "bob")
    set_up_stuck_trial("stuck")

    expect write_bytes("waiting", "{request}\n", 5s).bytes().is_empty()
    expect send("bob", "PIN") == "OK pinned=0"
    send_all("other", ["EXPECT s0 delivered"])

    close("stuck")
    expect send("waiting", "") == reply
  })
}
