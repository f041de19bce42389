// Saving, listing, fetching and deleting versions of a script.
import server/scenarios { write_bytes }
import ../main { with_server }
import ../refusal { Refusal }
import ./client { expect_closed, is_refused, mail_from, preview, send, send_all, sign_in, upload }

with scenarios

test "each upload is a new version, and none of them is active yet" {
  with_server(() => {
    sign_in("a")
    expect send("a", "PUTSCRIPT\nkeep\n.") == "OK 1"
    expect send("a", "PUTSCRIPT\n# Nothing is wanted.\ndiscard\n.") == "OK 2"
    expect send("a", "GETSCRIPT 2") == "* # Nothing is wanted.\n* discard\nOK"
    expect send("a", "GETSCRIPT 0") == "OK"
    send_all("a", ["DELSCRIPT 1"])
    expect send("a", "SCRIPTS") == "* 0 active\n* 2\nOK"

    expect is_refused(send("a", "DELSCRIPT 0"), :in_use)
    for request in [
      "GETSCRIPT 1",
      "DELSCRIPT 1",
      "GETSCRIPT -1",
      "GETSCRIPT 99999999999999999999",
    ] {
      expect is_refused(send("a", request), :no_version)
    }
  })
}

test "a script with errors isn't saved" {
  with_server(() => {
    sign_in("a")
    expect send("a", "PUTSCRIPT\nkeep\nfile Work\n.")
      == "ERR bad_script line 2, column 6: expected a string in double quotes"

    latin_1: [u8; 1] = [0xe9]
    expect write_bytes("a", concat(["PUTSCRIPT\nfile \"", latin_1, "\"\n.\n"]), 5s).bytes()
      == Refusal.not_utf8.line()
    expect send("a", "SCRIPTS") == "* 0 active\nOK"
  })
}

test "a comparison that can never pass isn't saved" {
  with_server(() => {
    sign_in("a")
    expect send("a", "PUTSCRIPT\nif subject is \"hello \" \{ keep }\n.")
      == "ERR bad_script line 1, column 15: remove the space at the end of this string, or it can never match"
    expect send("a", "SCRIPTS") == "* 0 active\nOK"

    script = `if subject starts with "re: " or subject contains " a " or subject is "" { keep }`
    expect send("a", "PUTSCRIPT\n{script}\n.") == "OK 1"
  })
}

test "a script's lines may end in CR LF, but not in just CR" {
  with_server(() => {
    sign_in("a")
    expect send("a", "PUTSCRIPT\n# c\rdiscard\n.")
      == "ERR bad_script line 1, column 4: a CR needs an LF after it, so end each line with LF or CR LF"
    expect send("a", "SCRIPTS") == "* 0 active\nOK"

    expect upload("a", "mum", mail_from("mum@home.example")) == "OK"
    expect send("a", "PUTSCRIPT\n# c\r\ndiscard\r\n.") == "OK 1"
    expect preview("a", 1).0 == "* mum: \"INBOX\" -> discarded\nOK changed=1 samples=1"
  })
}

test "a folder's name that would mislead isn't saved" {
  with_server(() => {
    sign_in("a")
    expect send("a", "PUTSCRIPT\nfile \"a/../b\"\n.")
      == `ERR bad_script line 1, column 6: remove or rename the level ".." in this folder's name`
    expect send("a", "PUTSCRIPT\nfile \"a\u{202e}b\"\n.")
      == "ERR bad_script line 1, column 6: remove the invisible character U+202E from this folder's name"
    expect send("a", "SCRIPTS") == "* 0 active\nOK"

    expect send("a", "PUTSCRIPT\nfile \"v1..2/.old\"\n.") == "OK 1"
    expect send("a", "PUTSCRIPT\nfile \"\u{1f469}\u{200d}\u{1f4bb}\"\n.") == "OK 2"
  })
}

test "a script may have 64 KiB, and no more" {
  with_server(() => {
    sign_in("a")
    comment = "#".repeat((64 << 10) - 1)
    expect send("a", "PUTSCRIPT\n{comment}\n.") == "OK 1"
    expect_closed("a", "PUTSCRIPT\n{comment}#\n.\n", :too_long)
  })
}

test "users can't see or delete each other's scripts" {
  with_server(() => {
    for user in ["ann", "bob"] { sign_in(user, user) }
    expect send("ann", "PUTSCRIPT\nkeep\n.") == "OK 1"
    expect send("bob", "SCRIPTS") == "* 0 active\nOK"
    expect is_refused(send("bob", "GETSCRIPT 1"), :no_version)
    expect is_refused(send("bob", "DELSCRIPT 1"), :no_version)
  })
}
