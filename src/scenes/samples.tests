// Saving, listing, fetching and deleting samples.
import server/scenarios { close, write_bytes }
import ../main { with_server }
import ./client { is_refused, send, send_all, sign_in, upload, upload_all }

with scenarios

test "samples are saved, listed, replaced and deleted" {
  with_server(() => {
    sign_in("a")
    expect upload("a", "b", "Subject: one\n") == "OK"
    expect upload("a", "a", "") == "OK"
    expect send("a", "SAMPLES") == "* a 0\n* b 13\nOK"
    expect send("a", "GETSAMPLE a") == "OK"

    expect upload("a", "b", "Subject: three\n") == "OK"
    send_all("a", ["DELSAMPLE a"])
    expect send("a", "SAMPLES") == "* b 15\nOK"
    expect is_refused(send("a", "GETSAMPLE a"), :no_sample)
    expect is_refused(send("a", "DELSAMPLE a"), :no_sample)
  })
}

test "a name may have 64 letters, and its case matters" {
  with_server(() => {
    sign_in("a")
    longest = "b".repeat(64)
    upload_all("a", ["a", "A", longest], "x\n")
    expect is_refused(upload("a", "b".repeat(65), "x\n"), :bad_name)
    expect send("a", "SAMPLES") == "* A 2\n* a 2\n* {longest} 2\nOK"
  })
}

test "a sample keeps its exact bytes, apart from the dot that escapes a line" {
  with_server(() => {
    sign_in("a")
    not_utf8: [u8; 2] = [0xff, 0]
    _ = write_bytes("a", concat(["PUTSAMPLE a\nOK\r\n\n..\n", not_utf8, "\n.\n"]), 5s)
    reply = write_bytes("a", "GETSAMPLE a\n", 5s)
    expect reply.bytes() == concat(["* OK\r\n* \n* .\n* ", not_utf8, "\nOK\n"])
  })
}

test "an upload that's cut off isn't saved" {
  with_server(() => {
    sign_in("a")
    _ = write_bytes("a", "PUTSAMPLE a\nSubject: one\n", 1s)
    close("a")
    sign_in("b")
    expect send("b", "SAMPLES") == "OK"
  })
}

test "users can't see or change each other's samples" {
  with_server(() => {
    for user in ["ann", "bob"] { sign_in(user, user) }
    expect upload("ann", "a", "Subject: private\n") == "OK"
    expect send("bob", "SAMPLES") == "OK"
    expect is_refused(send("bob", "GETSAMPLE a"), :no_sample)
    expect is_refused(send("bob", "DELSAMPLE a"), :no_sample)
    expect upload("bob", "a", "Subject: other\n") == "OK"
    expect send("ann", "GETSAMPLE a") == "* Subject: private\nOK"
  })
}
