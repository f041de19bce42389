import tasks
import ./mail { passes, uuencoded_text }

test "from, to and cc are addresses, and a display name can't pose as one" {
  mail = "From: \"boss@work.example\" <eve@evil.example>\nTo: a@x.example, B <b@x.example>\n\n"
  expect passes(mail, `from is "eve@evil.example"`)
  expect not passes(mail, `from contains "work.example"`)
  expect passes(mail, `header "FROM" contains "work.example"`)
  expect passes(mail, `to is "b@x.example"`)
  expect not passes(mail, "cc exists")
}

test "a group with no members is a header, but has no address" {
  mail = "To: undisclosed-recipients:;\n"
  expect not passes(mail, "to exists") and passes(mail, `header "To" exists`)
}

test "a field has the addresses from each of its lines" {
  expect passes("To: a@x\nTo: b@x\n", each(`to is "a@x"`, `to is "b@x"`))
}

test "a repeated header passes if any of its values does, and a missing one never does" {
  mail = "X-Tag: a\nx-tag: b\nX-Empty:\n\nX-Late: c\n"
  expect passes(mail, `header "X-Tag" is "b"`)
  expect passes(mail, `header "X-Empty" exists`) and passes(mail, `header "X-Empty" is ""`)
  expect not passes(mail, each(`header "X-Late" exists`, "subject exists", `subject is ""`))
}

test "case, encoding and wrapping don't matter" {
  latin_1: [u8; 1] = [0xc9]
  koi8: [u8; 2] = [0xc4, 0xc1]
  expect passes("Subject: CAFE\u{301}\r\n\t menu\r\n\r\n", `subject is "café menu"`)
  expect passes("Subject: =?iso-8859-1?Q?Caf=E9?=\n\n", `subject is "CAFÉ"`)
  expect passes(concat(["Subject: CAF", latin_1, "\n\n"]), `subject is "café"`)
  expect passes(
    concat(["Content-Type: text/plain; charset=koi8-r\nSubject: ", koi8, "\n\n"]),
    `subject is "да"`,
  )
  expect passes("\nPay\r\nnow, Straße\r\n", `body is "pay now, STRASSE"`)
}

test "Reply-To may be in the body's charset" {
  koi8: [u8; 2] = [0xc4, 0xc1]
  mail = concat(["Content-Type: text/plain; charset=koi8-r\nReply-To: ", koi8, " <a@x>\n\n"])
  expect passes(mail, `header "Reply-To" contains "да"`)
}

test "the body's charset is allowed for in the subject, and in the first 28 other names that need it" {
  others = List.filled_by(29, number => "X{number}: plain\nX{number}: ?\n").join("")
  koi8: [u8; 2] = [0xc4, 0xc1]
  mail = "Content-Type: text/plain; charset=koi8-r\n{others}Subject: ?\n\n".bytes.replace("?", koi8)
  message = Message.read(mail)
  expect message.values(:subject).texts == ["да"]
  expect message.values(:header("X27")).texts == ["plain", "да"]
  expect message.values(:header("X28")).texts == ["plain", "ÄÁ"]
}

test "a value reads the same in any header as in the subject" (bytes: List<u8>) {
  name = each("From", "Sender", "List-Id", "X-Anything")
  content_type = each(
    "text/plain",
    "text/plain; charset=koi8-r",
    "text/plain; charset=iso-2022-jp",
    "multipart/mixed; boundary=b\n\n--b\nContent-Type: text/plain; charset=shift_jis",
  )
  value = concat([each("", "\u{1b}$B$3\u{1b}(B"), bytes.filter(c => c is not '\r' | '\n')])
  message = Message.read(concat([
    "Subject: ",
    value,
    "\n{name}: ",
    value,
    "\nContent-Type: {content_type}\n\n",
  ]))
  expect message.values(:header(name)).texts == message.values(:subject).texts
}

test "a message of exactly that size is neither over nor under it" {
  mail = "x".repeat(1024)
  expect passes(mail, each("size over 1023", "size under 1025"))
  expect not passes(mail, each("size over 1K", "size under 1K"))
}

test "a malformed message is read as far as it can be, and its flaws are noted" {
  message = Message.read("Subject: a\nContent-Type: multipart/mixed; boundary=b\n\n--b\n\ncut o")
  expect message.values(:body).texts == ["cut o"]
  expect message.flaws.size == 1
}

test "a message has a flaw exactly when its addresses or text weren't read as they were meant" {
  field = each(AddressField.all)
  addresses = each("a@x, B <b@x>", "Team: A <a@x>, b@x;", "a@x, B <b@x", "A <a@x, b@x")
  outside = each(
    "",
    "Content-Type: multipart/mixed; boundary=b\n\n--b\n\n--b\n",
    "Content-Type: multipart/alternative; boundary=b\n\n--b\n\n--b\n",
  )
  kind = each("plain", "html")

  // The text is "да!" in KOI8-R.
  charset = each("koi8-r", "utf-8", "x-unknown")
  (encoding, text) = each(
    ("base64", "xMEh"),
    ("base64", "xM*h"),
    ("base64", "****"),
    ("base64", "IA*="),
    ("x-uuencode", "xMEh"),
    ("quoted-printable", "=C4=C1!"),
    ("quoted-printable", "=C4=C!"),
    ("x-unknown", "xMEh"),
  )

  message = Message.read("""
    {field.name}: {addresses}
    {outside}Content-Type: text/{kind}; charset={charset}
    Content-Transfer-Encoding: {encoding}

    {text}
    {if outside.is_empty() { "" } else { "--b--" }}
    """)
  is_as_meant = message.values(:addresses(field)).texts == ["a@x", "b@x"]
    and message.values(:body).texts == ["да!"]
  expect message.flaws.is_empty() == is_as_meant
}

test "any bytes can be read" (bytes: List<u8>) {
  start = each("", "From: ", "Subject: =?", "Content-Type: multipart/mixed; boundary=b\n\n--b\n")
  expect Message.read(concat([start, bytes])).size == start.size + bytes.size
}

// Fails the test if reading takes more memory than 200 times the message's size.
fn expect_cheap_to_read(mail: Str) {
  limits = tasks.Limits { memory: 200 * mail.size }
  expect tasks.isolated(limits, () => Message.read(mail).size) == mail.size
}

test "a long header above much uuencoded text is cheap to read" {
  expect_cheap_to_read("X: {"x".repeat(50_000)}\n\n{"text\n{uuencoded_text}".repeat(2_000)}")
}

fn repeated(piece: Str) -> Text { piece.repeat(20_000 / piece.size) }

// If something in the header were copied for each thing in the body, their costs would multiply.
test "whatever a message has many of, it's cheap to read" {
  multipart = "Content-Type: multipart/mixed; boundary=b\n"
  outside = each("", "{multipart}\n--b\n", "Content-Type: message/rfc822\n\n")
  header = each(
    "X: {repeated("x")}\n",
    repeated("X:\n"),
    "To: {repeated("a,")}\n",
    "Content-Type: text/plain{repeated("; a=b")}\n",
    "Content-Type: text/plain; format=flowed; delsp=yes{repeated("; a=b")}\n",
    "Content-Disposition: inline; filename={repeated("x")}\n",
    multipart + repeated("X:\n"),
  )
  body = each(
    "text\n{uuencoded_text}",
    "begin 644 a\n",
    "> flowed \n",
    "--b\n\ntext\n",
    "--b\n\ntext\n{uuencoded_text}",
    "{multipart}\n--b\n",
  )
  expect_cheap_to_read("{outside}{header}\n{repeated(body)}")
}

test "however HTML is nested or broken, it's cheap to read" {
  start = each("", "<a ", "<!--", "<script>", "<svg><title>", "<svg>")
  piece = each(
    "<div>a",
    "<b><p>",
    "</b>",
    "<",
    "&",
    "a=b ",
    "<svg>",
    "<style>",
    "<iframe>",
    "<g></b>",
    "<![CDATA[]]>",
  )
  expect_cheap_to_read("Content-Type: text/html\n\n{start}{repeated(piece)}")
}
