// A folder's name. Each folder has just one spelling, so two names can be compared with ==.
import unicode

const max_name_size = 255

pub type Folder = Text where is_well_formed(it) and is_usual_spelling(it)

pub const inbox: Folder = "INBOX"

// Returns the folder that a script means by this name, or none if it isn't a folder's name.
pub fn named(name: Str) -> Folder? { Folder.of(usual_spelling(name)) }

// As in IMAP, INBOX is the only name whose case doesn't matter.
fn usual_spelling(name: Str) -> Text {
  composed = unicode.nfc(name)
  (top, _) = composed.cut('/')
  if top.equals_no_case_ascii("INBOX") { "INBOX{composed[top.size..]}" } else { composed }
}

fn is_usual_spelling(name: Str) -> Bool {
  (top, _) = name.cut('/')
  unicode.nfc(name) == name and (top == "INBOX" or not top.equals_no_case_ascii("INBOX"))
}

fn is_well_formed(name: Str) -> Bool {
  name.size <= max_name_size
    and name.split('/').all(level => not level.is_empty() and unicode.trim(level) == level)
}

// Returns what to change if a new script mustn't use this name. It's still a Folder, since a saved
// script may have it.
pub fn objection_to(name: Folder) -> Text? {
  if name.split('/').first_where(level => level is "." | "..") is some(level) {
    return "remove or rename the level \"{level}\" in this folder's name"
  }

  c = try name.char_list().first_where(c => is_misleading(c))
  "remove the invisible character U+{Int(c).hex(4).upper_ascii()} from this folder's name"
}

// These make a name look like another, or reorder the line that it's on. Joiners aren't among them,
// since Persian and emoji need those.
fn is_misleading(c: Char) -> Bool {
  c is '\u{80}'..='\u{9f}' | '\u{200b}' | '\u{2028}'..='\u{202e}' | '\u{2066}'..='\u{2069}'
    | '\u{feff}'
}

// Whether two names are for one folder: they differ at most in how accents are encoded, and in the
// case of an INBOX that's their top level.
pub spec fn are_same(a: Str, b: Str) -> Bool {
  (a_top, a_rest) = unicode.nfc_spec(a).cut('/')
  (b_top, b_rest) = unicode.nfc_spec(b).cut('/')
  are_in_inbox = a_top.equals_no_case_ascii("INBOX") and b_top.equals_no_case_ascii("INBOX")
  (a_top == b_top or are_in_inbox) and a_rest == b_rest
}

pub proof fn has_one_spelling(a: Folder, b: Folder) { claim are_same(a, b) == (a == b) }

expect Folder.of(each("inbox", "Inbox/Work", "Cafe\u{301}")) is none
expect named("inBox") == inbox
expect named("inbox/Work") == "INBOX/Work"
expect named("inboxes") == "inboxes"
expect named("Cafe\u{301}") == "Caf\u{e9}"
expect named(each("", " ", "Work ", "/Work", "Work/", "a//b", "a/ b")) is none
expect named("x".repeat(255)) is not none and named("x".repeat(256)) is none

type Piece = Int where 0 <= it < 8

test "no name is refused for how it's spelled" (pieces: List<Piece>) {
  texts = ["INBOX", "inBox", "/", "e", "\u{e9}", "\u{301}", "\u{307}", "\u{323}"]
  name = pieces.map(piece => texts[piece]).join("")
  expect (named(name) is not none) == is_well_formed(unicode.nfc(name))
}
