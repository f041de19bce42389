// Runs the built server on the largest scripts and samples that its limits allow, and restarts it.
// Tests of behavior, races and failures are in src/scenes/.
import exec
import net
import settings
import tasks
import server/listener { Connection }

const token: Literal = "secret-token-of-ann"
const other_token: Literal = "secret-token-of-bob"
const mebibyte = 1 << 20

// Returns the number of data lines in the reply, and its last line.
fn ask(edit server: Connection, request: Str) -> (Int, Text) {
  server.send("{request}\n")
  var count = 0
  loop {
    line = server.read_line(2 * mebibyte).utf8_lossy()
    if not line.starts_with("* ") { return (count, line) }
    count += 1
  }
}

// Returns what follows `start` in the reply's last line.
fn check(edit server: Connection, request: Str, data_lines: Int, start: Str) -> Text {
  (count, last) = ask(edit server, request)
  if count != data_lines or not last.starts_with(start) {
    panic("{request.first_bytes(20)} got {count} data lines and {last}")
  }

  last.trim_prefix(start)
}

fn server_port() -> net.Port { settings.port("PORT") else panic("PORT isn't set") }

fn with_server<E>(session: fn(edit Connection) fails E) {
  program = Env.get("PROGRAM") else panic("PROGRAM isn't set")
  command = exec.any_program(program, ["--listen", "127.0.0.1:{server_port()}"])
  tokens = exec.EnvVar { name: "TOKENS", value: "ann:{token},bob:{other_token}" }
  memory = exec.EnvVar { name: "STET_MEMORY", value: "1073741824" }  // 1 GiB
  :started(child) = exec.start(command, exec.Start {
    output: :pipe,
    error: :inherit,
    settings: [tokens, memory],
  }) else panic("the server didn't start")

  if Exec.stream(child, :output)?.next() is none { panic("the server didn't start") }

  socket = net.connect("127.0.0.1", server_port())
  var server = listener.wrap_outgoing(socket.id(), 60s)
  _ = check(edit server, "AUTH {token}", 0, "OK ann")
  session(edit server)
  if exec.stop(child, :term, 10s) is not :exited(0) { panic("the server didn't stop cleanly") }
}

// The quota is full in both ways, and only the last of 185 recent samples frees any bytes.
fn try_most_drops(edit server: Connection) {
  message = "{"a".repeat(mebibyte - 1)}\n"
  for number in 0..15 {
    _ = check(edit server, "PUTSAMPLE s{number}\n{message}.", 0, "OK")
  }

  for number in 0..184 {
    _ = check(edit server, "PUTSAMPLE recent-{number.zero_pad(57)}\n.", 0, "OK")
  }

  _ = check(edit server, "PUTSAMPLE recent-last\n{message}.", 0, "OK")
  _ = check(edit server, "PUTSAMPLE s15\n{message}.", 185, "OK")
  _ = check(edit server, "SAMPLES", 16, "OK")
}

// Every test has to search half a million addresses. Returns the code for that version.
fn try_longest_headers(edit server: Connection) -> Text {
  message = "To: {"a,".repeat(mebibyte / 2 - 4)}bb\n\n"
  for number in 0..16 {
    _ = check(edit server, "PUTSAMPLE s{number}\n{message}.", 0, "OK")
  }

  _ = check(edit server, "PUTSAMPLE more\n\n.", 0, "ERR samples_full")
  _ = check(edit server, "GETSAMPLE s0", 2, "OK")
  _ = check(edit server, "PUTSCRIPT\n{"if to is \"bb\" \{}\n".repeat(999)}discard\n.", 0, "OK 1")
  _ = check(edit server, "TRIAL 1", 16 * 2_000, "OK")
  check(edit server, "CHANGES 1", 16, "OK changed=16 samples=16 code=")
}

// Version 1 is slow on these samples. Its PIN is stale only if Bob's upload, and then Ann's
// EXPECT, were both saved in that time.
fn try_slowest_pin(edit server: Connection, code: Str) {
  _ = check(edit server, "ACTIVATE 1 {code}", 0, "OK")
  server.send("PIN\n")
  server.flush()
  for (secret, request) in [(other_token, "PUTSAMPLE a\n."), (token, "EXPECT s0 delivered")] {
    socket = net.connect("127.0.0.1", server_port())
    var other = listener.wrap_outgoing(socket.id(), 60s)
    _ = check(edit other, "AUTH {secret}", 0, "OK ")
    _ = check(edit other, request, 0, "OK")
  }

  _ = check(edit server, "", 0, "ERR stale ")
  _ = check(edit server, "CHECK 1", 1, "OK unmet=1 expected=1 samples=16")
  _ = check(edit server, "UNEXPECT s0", 0, "OK")
}

// This would take some 70 GB if the header were copied for each uuencoded block.
fn try_most_uuencoded_text(edit server: Connection) {
  message = "X:\n".repeat(170_000) + "\n" + "a\nbegin 644 a\n!80``\n`\nend\n".repeat(20_000)
  _ = check(edit server, "PUTSAMPLE s0\n{message}.", 0, "OK")
  _ = check(edit server, "TRIAL 0 s0", 2, "OK")
}

// Each of these would take minutes or more if its cost grew with the square of its size.
fn try_hardest_bodies(edit server: Connection) {
  attributes = List.filled_by(150_000, number => "a{number.hex(1)} ").join("")
  (html, flowed) = ("text/html", "text/plain; format=flowed; delsp=yes")
  mixed = "multipart/mixed; boundary=b"
  related = "multipart/related; boundary=b; start=\"{"<".repeat(400_000)}z\""
  attached = "Content-Type: multipart/related; boundary=c\nContent-Disposition: attachment"
  for (content_type, start, piece) in [
    (html, "", "<div>a"),
    (html, "<b>".repeat(150_000), "</i>"),
    (html, "", "<"),
    (html, "", "<!--"),
    (html, "&", "a"),
    (html, "<a {attributes}>", "a"),
    (html, "", "<iframe>"),
    (html, "", "<svg><title>"),
    (html, "<svg>", "<style>"),
    (html, "<svg>", "<![CDATA[]]>"),
    (html, "<svg>", "\u{feff}"),
    (html, "<svg>" + "<g>".repeat(150_000), "</i>"),
    (html, "<svg>", "<desc><div><svg></div>"),
    ("text/plain", "", "\u{301}\u{34f}\u{316}\u{200b}"),
    (mixed, "", "--b\n\n{"a".repeat(100)}\n"),
    (mixed, "", "--b\n{attached}\n\n--c\n\n{"a".repeat(200)}\n--c--\n"),
    (related, "", "--b\nContent-ID: <a>\n\n{"a".repeat(50)}\n"),
    (flowed, "", "a \n"),
    (flowed, "", ">"),
  ] {
    head = "Content-Type: {content_type}\n\n{start}"
    end = if content_type.starts_with("multipart/") { "--b--" } else { "" }
    message = head + piece.repeat((mebibyte - 1 - head.size - end.size) / piece.size) + end
    _ = check(edit server, "PUTSAMPLE s0\n{message}\n.", 0, "OK")
    _ = check(edit server, "TRIAL 0 s0", 2, "OK")
  }
}

// This gets the largest replies: every sample is filed in 1,000 folders.
fn try_most_folders(edit server: Connection) {
  message = "\n{"a".repeat(80_000)}\n"
  for number in 0..200 {
    _ = check(edit server, "PUTSAMPLE s{number}\n{message}.", 0, "OK")
  }

  source = List.filled_by(1_000, number => "file \"{number.zero_pad(57)}\"\n").join("")
  _ = check(edit server, "PUTSCRIPT\n{source}.", 0, "OK 2")
  _ = check(edit server, "TRIAL 2", 200 * 1_001, "OK")
  code = check(edit server, "CHANGES 2", 200, "OK changed=200 samples=200 code=")
  _ = check(edit server, "ACTIVATE 2 {code}", 0, "OK")
  _ = check(edit server, "PIN", 0, "OK pinned=200")
}

// Every sample is now expected in those 1,000 folders.
fn try_largest_expectations(edit server: Connection) {
  _ = check(edit server, "EXPECTS", 200, "OK")
  _ = check(edit server, "CHECK 2", 0, "OK unmet=0 expected=200 samples=200")
  _ = check(edit server, "CHECK 0", 200, "OK unmet=200 expected=200 samples=200")
  _ = check(edit server, "TRIAL 2", 200 * 1_002, "OK")
  code = check(edit server, "CHANGES 1", 200, "OK changed=200 samples=200 code=")
  _ = check(edit server, "ACTIVATE 1 {code}", 0, "ERR unmet ")

  folders = List.filled_by(145, number => " \"{number.zero_pad(4)}\"").join("")
  _ = check(edit server, "EXPECT s0{folders}", 0, "OK")  // This line has 1,024 bytes.
}

// With 1 GiB, the server has room for 128 connections.
fn try_most_connections() {
  var left_open = List<net.Conn>()
  for _ in 0..150 {
    socket = net.connect("127.0.0.1", server_port())
    var as_ann = listener.wrap_outgoing(socket.id(), 60s)
    _ = ask(edit as_ann, "AUTH {token}")
    left_open.push(socket)
  }

  socket = net.connect("127.0.0.1", server_port())
  var as_bob = listener.wrap_outgoing(socket.id(), 60s)
  _ = check(edit as_bob, "AUTH {other_token}", 0, "OK bob")
}

fn main() {
  with_server(server => {
    try_most_drops(edit server)
    code = try_longest_headers(edit server)
    try_slowest_pin(edit server, code)
    try_most_uuencoded_text(edit server)
    try_hardest_bodies(edit server)
    try_most_folders(edit server)
  })

  with_server(server => {
    _ = check(edit server, "GETSCRIPT 2", 1_000, "OK")
    _ = check(edit server, "CHANGES 2", 0, "OK changed=0 samples=200 ")
    try_largest_expectations(edit server)
    try_most_connections()
  })
}
