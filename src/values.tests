import ./mail { passes }
import ./message { Message }
import ./script { AddressField, Field, Test }

test "each comparison looks at its own part of the text" {
  mail = "Subject: one two three\n\n"
  for (words, text, expected) in [
    ("is", "one two three", true),
    ("is", "one two", false),
    ("is", "", false),
    ("contains", " two ", true),
    ("contains", " one", false),
    ("starts with", "one", true),
    ("starts with", "three", false),
    ("ends with", "three", true),
    ("ends with", "one", false),
  ] {
    expect passes(mail, "subject {words} \"{text}\"") == expected
  }
}

type Letter = a | b | space | line_feed

fn spelled(letters: [Letter]) -> Text {
  letters.map(letter => ["a", "B", " ", "\n"][Int(letter)]).join("")
}

test "one search finds what comparing each value would" (
  all: List<List<Letter>>,
  wanted: List<Letter>,
) {
  comparison = each(Comparison.all)
  if wanted.is_empty() and comparison is not :equals { return }  // The parser refuses these.

  texts = all.map(letters => spelled(letters))
  key = key_of(spelled(wanted))
  expected = texts.first_where(text => {
    value = text.lower_ascii().words().list().join(" ")
    match comparison {
      :equals => value == key
      :contains => value.contains(key)
      :starts_with => value.starts_with(key)
      :ends_with => value.ends_with(key)
    }
  })

  expect Values.of(texts, :ignored).first_match(comparison, spelled(wanted))
    == expected.map(text => text.trim())
}

// ## Invisible characters

test "a character that can't be seen doesn't split a word" {
  html = "Content-Type: text/html; charset=utf-8\n\n"
  expect passes("{html}Ihre Rech&shy;nung", `body contains "Rechnung"`)
  expect passes(
    "{html}<div>&zwnj;&nbsp;&#847; </div><p>Your &zwj; invoice</p>",
    `body is "Your invoice"`,
  )
  expect passes(
    "Subject: Ihre Rech\u{200b}nung\n\n",
    each(`subject is "Ihre Rechnung"`, `header "Subject" ends with "Rechnung"`),
  )
}

test "a rule can still look for one, and an address keeps it" {
  expect passes("Subject: Ihre Rech\u{200b}nung\n\n", "subject contains \"\u{200b}\"")
  wanted = each("\u{200b}", "Rech\u{200b}nung")
  expect not passes("Subject: Ihre Rechnung\n\n", "subject contains \"{wanted}\"")

  field = each(AddressField.all).name
  mail = "{field}: ann@ba\u{200b}nk.example\n\n"
  expect not passes(mail, "{field} is \"ann@bank.example\"")
  expect passes(mail, "header \"{field}\" is \"ann@bank.example\"")
}

const invisible_codes: List<u32> = [
  0xad, 0x34f, 0x200b, 0x200c, 0x200d, 0x200e, 0x200f, 0x2060, 0xfeff,
]

type InvisibleIndex = Int where 0 <= it < invisible_codes.size

table Glyph | text: Str {
  letter    | "E"
  accent    | "\u{301}"
  accented  | "é"
  space     | " "
}

type Mark = seen(Glyph) | unseen(InvisibleIndex)

fn text_of(marks: [Mark]) -> Text {
  var text = ""
  for mark in marks {
    match mark {
      :seen(glyph) => text.add(glyph.text)
      :unseen(index) => text.push_char(Char.of(invisible_codes[index]) else panic("it's valid"))
    }
  }

  text
}

// Returns each way that a message can have this text in a field.
fn places_for(text: Str) -> List<(Field, Text)> {
  references = text.char_list().map(c => "&#{Int(c)};").join("")
  encoded = text.bytes.map(byte => "={Int(byte).hex(2)}").join("")
  [
    (:subject, "Subject: {text}\n\n"),
    (:subject, "Subject: =?utf-8?Q?{encoded}?=\n\n"),
    (:header("X"), "X: other\nX: {text}\n\n"),
    (:body, "\n{text}"),
    (:body, "Content-Type: text/html\n\n<p>{text}"),
    (:body, "Content-Type: text/html\n\n<p>{references}"),
  ]
}

test "invisible characters make no difference to a string that has none" (marks: List<Mark>) {
  shown = text_of(marks.filter(mark => mark is :seen(_)))
  if shown.is_blank() { return }  // Without them, there would be no body.

  for at, (field, mail) in places_for(text_of(marks)) {
    (message, without) = (Message.read(mail), Message.read(places_for(shown)[at].1))
    expect message.passes(:compare(field, :equals, shown.trim()))
    for comparison in Comparison.all {
      for wanted in [shown.trim(), "e", "é", " e", "e ", "e e", "ee"] {
        test = Test.compare(field, comparison, wanted)
        expect message.passes(test) == without.passes(test)
      }
    }
  }
}

test "a string that has one is compared with all that's there" (
  marks: List<Mark>,
  index: InvisibleIndex,
) {
  text = "x" + text_of(marks.filter(mark => mark is not :seen(:accent)))
  (value, sought) = (text.words().list().join(" "), text_of([:unseen(index)]))
  for (field, mail) in places_for(text) {
    message = Message.read(mail)
    for wanted in [sought, "x{sought}", "E{sought}", " {sought}", "{value}{sought}"] {
      expect message.passes(:compare(field, :equals, wanted)) == (value == wanted)
      expect message.passes(:compare(field, :contains, wanted)) == value.contains(wanted)
      expect message.passes(:compare(field, :starts_with, wanted)) == value.starts_with(wanted)
      expect message.passes(:compare(field, :ends_with, wanted)) == value.ends_with(wanted)
    }
  }
}

test "no other character is ignored" {
  for code in 0..=0xffff {
    c = Char.of(u32(code)) else continue
    is_ignored = Values.of(["a{c}b"], :ignored).first_match(:equals, "ab") is not none
    expect is_ignored == invisible_codes.has(u32(code))
  }
}
