// Data that an earlier build wrote still opens, and its versions still work.
import server/scenarios { power_loss, start }
import ../main { with_data }
import ./client { activate, active_version, is_refused, preview, send, sign_in, upload }

with scenarios

// These were written by a build that matched markup and refused fewer scripts, and only the zeros
// that pad them are left out. Ann has an HTML sample and two versions, of which the second is
// active.
const old_data = embed "old_data/"

// The same build wrote these. Ann has a sample named "a", and her active version is `file ".."`.
const old_dots_data = embed "old_dots_data/"

const old_script = "if subject is \"hello \" \{ discard }\nfile \"..\""

test "a version that was saved earlier can still be fetched, tried and activated" {
  with_data(old_data, () => {
    sign_in("a")
    expect send("a", "GETSCRIPT 1") == "* {old_script.replace("\n", "\n* ")}\nOK"
    expect upload("a", "hello", "Subject: hello\n\n") == "OK"
    expect send("a", "TRIAL 1 hello").lines()[0] == `* hello: ".."`
    expect activate("a", 1) == "OK"
    expect send("a", "PUTSCRIPT\n{old_script}\n.").starts_with("ERR bad_script line 1, column 15: ")

    power_loss()
    start([])
    sign_in("after")
    expect active_version("after") == "1"
  })
}

test "a version that was already active is parsed as it was, and no longer matches markup" {
  with_data(old_data, () => {
    sign_in("a")
    expect active_version("a") == "2"
    expect send("a", "GETSCRIPT 2") == "* if body contains \"sale\" \{ discard }\r# c\rkeep\nOK"
    expect preview("a", 0).0 == "OK changed=0 samples=1"

    // The comment still hides the `keep`.
    expect upload("a", "shop", "\nBig sale\n") == "OK"
    expect preview("a", 0).0 == "* shop: discarded -> \"INBOX\"\nOK changed=1 samples=2"
  })
}

test "earlier data has no expectations, and PIN can record a folder that EXPECT would refuse" {
  with_data(old_dots_data, () => {
    sign_in("a")
    expect send("a", "EXPECTS") == "OK"
    expect is_refused(send("a", `EXPECT a ".."`), :bad_outcome)
    expect send("a", "PIN") == "OK pinned=1"

    power_loss()
    start([])
    sign_in("after")
    expect send("after", "EXPECTS") == "* a: \"..\"\nOK"
    expect send("after", "CHECK 1") == "OK unmet=0 expected=1 samples=1"
  })
}
