// Reads a mail message into the fields that a script's tests see.
import extra/mime
import ./body { Body }
import ./script { AddressField, Field, Test }
import ./values { Values }

const no_values = Values(:ignored)

pub type Message {
  pub readonly size: Size,
  pub readonly flaws: List<Text>,  // What's malformed in it, which may hide something from a test.
  headers: Map<Text, Values>,      // By their names in lower case.
  addresses: Map<AddressField, Values>,
  body: Values,
}

// Real mail is often malformed, so this reads what it can of any bytes.
pub fn Message.read(bytes: [u8]) -> Message {
  (root, problems) = mime.parse(bytes, mime.Limits {})
  var flaws = problems.map(problem => "{problem}")
  addresses =
    Map.of(AddressField.all, field => { (field, read_addresses(root.headers, field, edit flaws)) })

  Body { text, is_damaged } = body.of(root)
  if is_damaged {
    flaws.push("the body's encoding or charset is unknown or doesn't fit, so it may be misread")
  }

  Message {
    size: bytes.size,
    flaws,
    headers: read_headers(root.headers),
    addresses,
    body: if text is some(whole) { Values.of([whole], :ignored) } else { no_values },
  }
}

// Recoding the headers of one name takes a pass over all the others.
const max_recoded_names = 32

fn read_headers(headers: mime.Headers) -> Map<Text, Values> {
  var by_name = Map<Text, Values>()
  var recoded_names: Set<Text> = Set.of(["subject", "from", "to", "cc"])
  for field in headers.fields() {
    (name, raw) = (field.name.lower_ascii(), field.unfolded_value())
    by_name.get_or_insert(name, no_values).add(mime.decode_header_text(raw))

    is_plain = raw.all(c => c is ' '..='~' | '\t')
    if not is_plain and recoded_names.size < max_recoded_names { recoded_names.add(name) }
  }

  // Some programs write a header in the body's charset, without saying so. Only `get_all` allows
  // for that.
  for name in recoded_names {
    by_name[name] =
      Values.of(headers.get_all(name).map(raw => mime.decode_header_text(raw)), :ignored)
  }

  by_name
}

fn read_addresses(headers: mime.Headers, field: AddressField, edit flaws: List<Text>) -> Values {
  // An address with an invisible character is another address, and mustn't pass for a trusted one.
  var addresses = Values(:counted)
  for raw in headers.get_all(field.name) {
    mailboxes = mime.parse_mailboxes_strict(raw) catch problem {
      flaws.push_unique("in {field.name}, {problem}, so the rest of that header is left out")
      mime.parse_mailboxes_lossy(raw)
    }

    for mailbox in mailboxes { addresses.add(mailbox.address) }
  }

  addresses
}

pub fn Message.values(self, field: Field) -> read Values {
  match field {
    :addresses(kind) => @addresses[kind]
    :subject => @headers["subject"]
    :body => @body
    :header(name) => @headers.get(name.lower_ascii()) else no_values
  }
}

pub fn Message.passes(self, test: Test) -> Bool {
  match test {
    :compare(field, comparison, text) => @values(field).has_match(comparison, text)
    :exists(field) => not @values(field).texts.is_empty()
    :size_over(size) => @size > size
    :size_under(size) => @size < size
  }
}
