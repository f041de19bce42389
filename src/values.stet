// Compares a rule's string with the texts of one field of a message.
import unicode
import ./script { Comparison }

// Whether a field's invisible characters count for a string that has none. They always count for a
// string that has one.
pub type Invisibles = ignored | counted

// All that a message has for one field: a header's values, the addresses or the body's one text.
pub type Values {
  invisibles: Invisibles,
  pub readonly texts: List<Text> = [],

  // Each text's key, between line feeds, which no key contains. So any comparison is one search,
  // even if the message has 100,000 addresses.
  keys: Text = "\n",

  // The same for the texts without their invisible characters. It's filled only if they're ignored.
  visible_keys: Text = "\n",
}

pub fn Values.new(invisibles: Invisibles) -> Values { Values { invisibles } }

pub fn Values.of(texts: [Text], invisibles: Invisibles) -> Values {
  var values = Values(invisibles)
  for text in texts { values.add(text) }

  values
}

pub fn Values.add(edit self, text: Str) {
  @texts.push(text.trim())
  key = key_of(text)
  add_key(edit @keys, key)
  if @invisibles is :counted { return }

  // An invisible character may come between a letter and its accent, or between two spaces. So it's
  // removed from the text before the key is made, and not from `key`.
  add_key(
    edit @visible_keys,
    if has_invisible(text) { key_of(without_invisible(text)) } else { key },
  )
}

fn add_key(edit keys: Text, key: Str) {
  keys.add(key.trim())
  keys.push('\n')
}

// Returns the keys in which to look for a rule's string.
fn Values.keys_for(self, text: Str) -> Str {
  if @invisibles is :ignored and not has_invisible(text) { @visible_keys } else { @keys }
}

// Returns where the first match begins in `keys_for(text)`, after any line feed that it begins
// with.
fn Values.search(self, comparison: Comparison, text: Str) -> Int? {
  (keys, key) = (@keys_for(text), key_of(text))
  match comparison {
    :equals => keys.find_bytes("\n{key}\n").map(at => at + 1)
    :contains => keys.find_bytes(key)
    :starts_with => keys.find_bytes("\n{key}").map(at => at + 1)
    :ends_with => keys.find_bytes("{key}\n")
  }
}

pub fn Values.has_match(self, comparison: Comparison, text: Str) -> Bool {
  @search(comparison, text) is not none
}

// Returns the first text that passes the comparison.
pub fn Values.first_match(self, comparison: Comparison, text: Str) -> Str? {
  at = try @search(comparison, text)
  @texts[@keys_for(text)[..at].count("\n") - 1]
}

// Two texts have the same key if they differ only in case, in how accents are encoded, or in how
// their words are spaced and wrapped.
fn key_of(text: Str) -> Text {
  folded = if text.is_ascii() {
    text.lower_ascii()
  } else {
    unicode.nfc(unicode.fold_full(unicode.nfd(text)))
  }

  var key = ""
  for c in folded.chars {
    if not c.is_space() { key.push_char(c) } else if not key.ends_with(" ") { key.push(' ') }
  }

  key
}

fn is_invisible(c: Char) -> Bool {
  c is '\u{ad}' | '\u{34f}' | '\u{200b}'..='\u{200f}' | '\u{2060}' | '\u{feff}'
}

fn has_invisible(text: Str) -> Bool { not text.is_ascii() and text.chars.any(c => is_invisible(c)) }

fn without_invisible(text: Str) -> Text {
  var kept = ""
  for c in text.chars {
    if not is_invisible(c) { kept.push_char(c) }
  }

  kept
}
