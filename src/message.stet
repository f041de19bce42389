// A mail message as a script's tests see it.
import unicode
import extra/mime
import ./body { Body }
import ./script { AddressField, Comparison, Field, Test }

// All that a message has for one field: a header's values, the addresses or the body's one text.
pub type Values {
  pub readonly texts: List<Text> = [],

  // Each text's key, between line feeds, which no key contains. So any comparison is one search,
  // even if the message has 100,000 addresses.
  keys: Text = "\n",

  // The same for the texts without their invisible characters, or none if those always count.
  visible_keys: Text? = "\n",
}

const no_values = Values {}

fn Values.of(texts: [Text]) -> Values {
  var values = Values {}
  for text in texts { values.add(text) }

  values
}

fn Values.add(edit self, text: Str) {
  @texts.push(text.trim())
  key = key_of(text)
  add_key(edit @keys, key)
  if edit @visible_keys is some(keys) {
    // This takes a new key, since one of them may have come between a letter and its accent.
    add_key(edit keys, if has_invisible(text) { key_of(without_invisible(text)) } else { key })
  }
}

fn add_key(edit keys: Text, key: Str) {
  keys.add(key.trim())
  keys.push('\n')
}

// Invisible characters count only if the rule's string has one.
fn Values.keys_for(self, text: Str) -> Str {
  if @visible_keys is some(keys) and not has_invisible(text) { keys } else { @keys }
}

// Returns where the first match begins in `keys_for(text)`, after any line feed that it begins
// with.
fn Values.search(self, comparison: Comparison, text: Str) -> Int? {
  (keys, key) = (@keys_for(text), key_of(text))
  match comparison {
    :equals => keys.find_bytes("\n{key}\n").map(at => at + 1)
    :contains => keys.find_bytes(key)
    :starts_with => keys.find_bytes("\n{key}").map(at => at + 1)
    :ends_with => keys.find_bytes("{key}\n")
  }
}

// Returns the first text that passes the comparison.
pub fn Values.first_match(self, comparison: Comparison, text: Str) -> Str? {
  at = try @search(comparison, text)
  @texts[@keys_for(text)[..at].count("\n") - 1]
}

// Two texts have the same key if they differ only in case, in how accents are encoded, or in how
// their words are spaced and wrapped.
fn key_of(text: Str) -> Text {
  folded = if text.is_ascii() {
    text.lower_ascii()
  } else {
    unicode.nfc(unicode.fold_full(unicode.nfd(text)))
  }

  var key = ""
  for c in folded.chars {
    if not c.is_space() { key.push_char(c) } else if not key.ends_with(" ") { key.push(' ') }
  }

  key
}

fn is_invisible(c: Char) -> Bool {
  c is '\u{ad}' | '\u{34f}' | '\u{200b}'..='\u{200f}' | '\u{2060}' | '\u{feff}'
}

fn has_invisible(text: Str) -> Bool { not text.is_ascii() and text.chars.any(c => is_invisible(c)) }

fn without_invisible(text: Str) -> Text {
  var kept = ""
  for c in text.chars {
    if not is_invisible(c) { kept.push_char(c) }
  }

  kept
}

pub type Message {
  pub readonly size: Size,
  pub readonly flaws: List<Text>,  // What's malformed in it, which may hide something from a test.
  headers: Map<Text, Values>,      // By their names in lower case.
  addresses: Map<AddressField, Values>,
  body: Values,
}

// Real mail is often malformed, so this reads what it can of any bytes.
pub fn Message.read(bytes: [u8]) -> Message {
  (root, problems) = mime.parse(bytes, mime.Limits {})
  var flaws = problems.map(problem => "{problem}")
  addresses =
    Map.of(AddressField.all, field => { (field, read_addresses(root.headers, field, edit flaws)) })

  Body { text, is_damaged } = body.of(root)
  if is_damaged {
    flaws.push("the body's encoding or charset is unknown or doesn't fit, so it may be misread")
  }

  Message {
    size: bytes.size,
    flaws,
    headers: read_headers(root.headers),
    addresses,
    body: if text is some(whole) { Values.of([whole]) } else { Values {} },
  }
}

// Recoding the headers of one name takes a pass over all the others.
const max_recoded_names = 32

fn read_headers(headers: mime.Headers) -> Map<Text, Values> {
  var by_name = Map<Text, Values>()
  var recoded_names: Set<Text> = Set.of(["subject", "from", "to", "cc"])
  for field in headers.fields() {
    (name, raw) = (field.name.lower_ascii(), field.unfolded_value())
    by_name.get_or_insert(name, Values {}).add(mime.decode_header_text(raw))

    is_plain = raw.all(c => c is ' '..='~' | '\t')
    if not is_plain and recoded_names.size < max_recoded_names { recoded_names.add(name) }
  }

  // Some programs write a header in the body's charset, without saying so. Only `get_all` allows
  // for that.
  for name in recoded_names {
    by_name[name] = Values.of(headers.get_all(name).map(raw => mime.decode_header_text(raw)))
  }

  by_name
}

fn read_addresses(headers: mime.Headers, field: AddressField, edit flaws: List<Text>) -> Values {
  // An address with an invisible character is another address, and mustn't pass for a trusted one.
  var values = Values { visible_keys: none }
  for raw in headers.get_all(field.name) {
    mailboxes = mime.parse_mailboxes_strict(raw) catch problem {
      flaws.push_unique("in {field.name}, {problem}, so the rest of that header is left out")
      mime.parse_mailboxes_lossy(raw)
    }

    for mailbox in mailboxes { values.add(mailbox.address) }
  }

  values
}

pub fn Message.values(self, field: Field) -> read Values {
  match field {
    :addresses(kind) => @addresses[kind]
    :subject => @headers["subject"]
    :body => @body
    :header(name) => @headers.get(name.lower_ascii()) else no_values
  }
}

pub fn Message.passes(self, test: Test) -> Bool {
  match test {
    :compare(field, comparison, text) => @values(field).search(comparison, text) is not none
    :exists(field) => not @values(field).texts.is_empty()
    :size_over(size) => @size > size
    :size_under(size) => @size < size
  }
}
