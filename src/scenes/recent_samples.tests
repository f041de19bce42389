// Which recent samples an upload drops to make room.
import server/scenarios { kill, start }
import ../main { with_server }
import ../refusal { Refusal }
import ./client {
  activate, code_for, is_refused, mail_of_size, preview, sample_names, send, send_all, sign_in,
  upload, upload_all,
}
import ./fixtures { plain_names, set_up_full_count, set_up_full_size, set_up_nearly_full_size }

with scenarios

test "an upload of any name drops the first recent sample, which stays gone after a crash" {
  with_server(() => {
    set_up_full_count("a")
    expect upload("a", "recent-0104") == "* dropped recent-0101\nOK"
    expect upload("a", "payslip") == "* dropped recent-0102\nOK"

    kill()
    start([])
    sign_in("after")
    expect sample_names("after") == ["payslip", "recent-0103", "recent-0104"] + plain_names(197)
    expect is_refused(send("after", "GETSAMPLE recent-0101"), :no_sample)
    expect upload("after", "recent-0105") == "* dropped recent-0103\nOK"
  })
}

test "a replacement that fits drops nothing, and an upload that sorts first is kept" {
  with_server(() => {
    set_up_full_count("a")
    upload_all("a", ["recent-0103", "s001"])
    expect upload("a", "recent-0001", "Hello\n") == "* dropped recent-0101\nOK"
    expect send("a", "GETSAMPLE recent-0001") == "* Hello\nOK"
  })
}

test "dropping stops as soon as the upload fits, to the byte" {
  with_server(() => {
    for user in ["ann", "bob"] { set_up_full_size(user, user) }

    expect upload("ann", "x", mail_of_size(524_288)) == "* dropped recent-a\n* dropped recent-b\nOK"
    expect upload("bob", "x", mail_of_size(524_289))
      == "* dropped recent-a\n* dropped recent-b\n* dropped recent-c\nOK"
  })
}

test "the sample that's replaced isn't dropped, and its old bytes don't count" {
  with_server(() => {
    set_up_full_size("a")
    expect upload("a", "recent-a", mail_of_size(524_288)) == "* dropped recent-b\nOK"
    expect send("a", "SAMPLES")
      .ends_with("* recent-a 524288\n* recent-c 262144\n* recent-d 262144\nOK")
  })
}

test "if room can't be made, nothing is dropped and a code stays good" {
  with_server(() => {
    set_up_nearly_full_size("a")
    upload_all("a", ["half"], mail_of_size(524_288))
    upload_all("a", ["recent-a"], mail_of_size(262_144))
    expect send("a", "PUTSCRIPT\nkeep\n.") == "OK 1"
    code = code_for("a", 1)

    expect upload("a", "x", mail_of_size(524_289)) + "\n" == Refusal.samples_full.line()
    expect sample_names("a").has("recent-a")
    expect send("a", "ACTIVATE 1 {code}") == "OK"
  })
}

test "a name that's almost recent isn't dropped, and nor is another user's sample" {
  with_server(() => {
    for user in ["ann", "bob"] { sign_in(user, user) }
    upload_all("ann", ["Recent-1", "recent", "recent_1", "my-recent-1"] + plain_names(196))
    upload_all("bob", ["recent-1"])
    before = send("ann", "SAMPLES")

    expect upload("ann", "recent-2") + "\n" == Refusal.samples_full.line()
    expect send("ann", "SAMPLES") == before
    expect send("bob", "SAMPLES") == "* recent-1 3\nOK"
  })
}

test "an upload that drops a sample makes codes stale, and the next list is without it" {
  with_server(() => {
    set_up_full_count("a")
    sign_in("b")
    expect send("a", "PUTSCRIPT\ndiscard\n.") == "OK 1"
    code = code_for("a", 1)
    expect upload("b", "recent-0104") == "* dropped recent-0101\nOK"
    expect is_refused(send("a", "ACTIVATE 1 {code}"), :stale)

    list = preview("a", 1).0
    expect list.lines().has(`* recent-0104: "INBOX" -> discarded`)
    expect not list.contains("recent-0101")
    expect list.ends_with("\nOK changed=200 samples=200")
  })
}

test "recent samples go in the order that they're listed, even empty ones" {
  with_server(() => {
    set_up_nearly_full_size("a")
    upload_all("a", ["recent-9", "recent-10"], mail_of_size(524_288))
    upload_all("a", ["recent-", "recent-11"], "")
    expect upload("a", "x") == "* dropped recent-\n* dropped recent-10\nOK"
  })
}

test "a recent sample that has an expectation is passed over, and still blocks a version" {
  with_server(() => {
    set_up_full_count("a")
    send_all("a", ["EXPECT recent-0101 delivered"])
    expect upload("a", "recent-0104") == "* dropped recent-0102\nOK"
    expect send("a", "EXPECTS") == "* recent-0101: delivered\nOK"
    expect send("a", "PUTSCRIPT\ndiscard\n.") == "OK 1"
    expect is_refused(activate("a", 1), :unmet)
  })
}

test "after a PIN, room can't be made until an expectation is removed" {
  with_server(() => {
    set_up_full_count("a")
    expect send("a", "PIN") == "OK pinned=200"
    before = (send("a", "SAMPLES"), send("a", "EXPECTS"))
    expect is_refused(upload("a", "recent-0104"), :samples_full)
    expect (send("a", "SAMPLES"), send("a", "EXPECTS")) == before

    send_all("a", ["UNEXPECT recent-0103"])
    expect upload("a", "recent-0104") == "* dropped recent-0103\nOK"
  })
}
