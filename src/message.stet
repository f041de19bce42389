// Reads a mail message into the fields that a script's tests see.
import extra/mime
import ./body { Body }
import ./script { AddressField, Field, Test }
import ./values { Values }

const no_values = Values(:ignored)

pub type Message {
  pub readonly size: Size,
  pub readonly flaws: List<Text>,  // What's malformed in it, which may hide something from a test.
  headers: Map<Text, Values>,      // By their names in lower case.
  addresses: Map<AddressField, Values>,
  body: Values,
}

// Real mail is often malformed, so this reads what it can of any bytes.
pub fn Message.read(bytes: [u8]) -> Message {
  (root, problems) = mime.parse(bytes, mime.Limits {})
  var flaws = problems.map(problem => "{problem}")
  addresses =
    Map.of(AddressField.all, field => { (field, read_addresses(root.headers, field, edit flaws)) })

  Body { text, is_damaged } = body.of(root)
  if is_damaged {
    flaws.push("the body's encoding or charset is unknown or doesn't fit, so it may be misread")
  }

  Message {
    size: bytes.size,
    flaws,
    headers: read_headers(root.headers),
    addresses,
    body: if text is some(whole) { Values.of([whole], :ignored) } else { no_values },
  }
}

// Some programs write a header in the body's charset, without saying so. Only `get_all` allows for
// that, and each call takes a pass over all the fields, so it's used for just some of the names.
fn read_headers(headers: mime.Headers) -> Map<Text, Values> {
  fields = headers.fields()
  recoded_names = names_to_recode(fields)
  var by_name = Map<Text, Values>()
  for field in fields {
    name = field.name.lower_ascii()
    edit same_name = by_name.get_or_insert_by(name, () => Values(:ignored))
    if not recoded_names.has(name) {
      same_name.add(mime.decode_header_text(field.unfolded_value()))
    } else if same_name.texts.is_empty() {
      for raw in headers.get_all(name) { same_name.add(mime.decode_header_text(raw)) }
    }
  }

  by_name
}

const max_recoded_names = 32

// Returns the names that matter most, and then the first others that have more than plain ASCII.
fn names_to_recode(fields: [mime.Field]) -> Set<Text> {
  var names: Set<Text> = Set.of(["subject", "from", "to", "cc"])
  for field in fields {
    if names.size == max_recoded_names { break }

    is_plain = field.unfolded_value().all(c => c is ' '..='~' | '\t')
    if not is_plain { names.add(field.name.lower_ascii()) }
  }

  names
}

fn read_addresses(headers: mime.Headers, field: AddressField, edit flaws: List<Text>) -> Values {
  // An address with an invisible character is another address, and mustn't pass for a trusted one.
  var addresses = Values(:counted)
  for raw in headers.get_all(field.name) {
    mailboxes = mime.parse_mailboxes_strict(raw) catch problem {
      flaws.push_unique("in {field.name}, {problem}, so the rest of that header is left out")
      mime.parse_mailboxes_lossy(raw)
    }

    for mailbox in mailboxes { addresses.add(mailbox.address) }
  }

  addresses
}

pub fn Message.values(self, field: Field) -> read Values {
  match field {
    :addresses(kind) => @addresses[kind]
    :subject => @header("subject")
    :body => @body
    :header(name) => @header(name)
  }
}

fn Message.header(self, name: Str) -> read Values {
  @headers.get(name.lower_ascii()) else no_values
}

pub fn Message.passes(self, test: Test) -> Bool {
  match test {
    :compare(field, comparison, text) => @values(field).has_match(comparison, text)
    :exists(field) => not @values(field).texts.is_empty()
    :size_over(size) => @size > size
    :size_under(size) => @size < size
  }
}
