// A mail message as a script's tests see it.
import unicode
import extra/mime
import ./script { AddressField, Comparison, Field, Test }

// One header's value, one address or one part of the body. Tests compare its key, and explanations
// quote its text.
pub data Value { text: Text, key: Text }

pub type Message {
  pub readonly size: Size,
  pub readonly flaws: List<Text>,   // What's malformed in it, which may hide something from a test.
  headers: Map<Text, List<Value>>,  // By their names in lower case.
  addresses: Map<AddressField, List<Value>>,
  body: List<Value>,
}

// Real mail is often malformed, so this reads what it can of any bytes.
pub fn Message.read(bytes: [u8]) -> Message {
  (root, problems) = mime.parse(bytes, mime.Limits {})
  Message {
    size: bytes.size,
    flaws: problems.map(problem => "{problem}"),
    headers: read_headers(root.headers),
    addresses: Map.of(AddressField.all, field => (field, read_addresses(root.headers, field))),
    body: root.body_parts("text/plain")
      .map(part => value_of(part.text_lossy()))
      .filter(value => not value.key.is_empty()),
  }
}

fn read_headers(headers: mime.Headers) -> Map<Text, List<Value>> {
  var by_name = Map<Text, List<Value>>()
  for field in headers.fields() {
    by_name.get_or_insert(field.name.lower_ascii(), []).push(header_value(field.unfolded_value()))
  }

  // Some programs write these in the body's charset, without saying so. Only `get_all` allows for
  // that, and calling it for every name would take quadratic time.
  for name in ["subject", "from", "to", "cc"] {
    by_name[name] = headers.get_all(name).map(raw => header_value(raw))
  }

  by_name
}

fn read_addresses(headers: mime.Headers, field: AddressField) -> List<Value> {
  headers.get_all(field.name)
    .flat_map(raw => mime.parse_mailboxes_lossy(raw))
    .map(mailbox => value_of(mailbox.address))
}

fn header_value(raw: [u8]) -> Value { value_of(mime.decode_header_text(raw)) }

fn value_of(text: Str) -> Value { Value { text: text.trim(), key: key_of(text.trim()) } }

// Two texts have the same key if they differ only in case, in how accents are encoded, or in how
// their words are spaced and wrapped.
fn key_of(text: Str) -> Text {
  folded = if text.is_ascii() {
    text.lower_ascii()
  } else {
    unicode.nfc(unicode.fold_full(unicode.nfd(text)))
  }

  var key = ""
  for c in folded.chars {
    if not c.is_space() { key.push_char(c) } else if not key.ends_with(" ") { key.push(' ') }
  }

  key
}

pub fn Message.values(self, field: Field) -> [Value] {
  match field {
    :addresses(kind) => @addresses[kind]
    :subject => @header_values("subject")
    :body => @body
    :header(name) => @header_values(name.lower_ascii())
  }
}

fn Message.header_values(self, name: Str) -> [Value] {
  from self

  if @headers.get(name) is some(values) { values } else { [] }
}

// Returns the position of the first of the field's values that passes the comparison.
pub fn Message.find(self, field: Field, comparison: Comparison, text: Str) -> Int? {
  wanted = key_of(text)
  @values(field).find_where(value => match comparison {
    :equals => value.key == wanted
    :contains => value.key.contains(wanted)
    :starts_with => value.key.starts_with(wanted)
    :ends_with => value.key.ends_with(wanted)
  })
}

pub fn Message.passes(self, test: Test) -> Bool {
  match test {
    :compare(field, comparison, text) => @find(field, comparison, text) is not none
    :exists(field) => not @values(field).is_empty()
    :size_over(size) => @size > size
    :size_under(size) => @size < size
  }
}
