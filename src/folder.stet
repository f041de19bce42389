// A folder's name. Each folder has just one spelling, so two names can be compared with ==.
import unicode

const max_name_size = 255

pub type Folder = Text where is_folder(it)

pub const inbox: Folder = "INBOX"

// Returns the folder that a script means by this name, or none if it isn't a folder's name.
pub fn named(name: Str) -> Folder? { Folder.of(usual_spelling(name)) }

// As in IMAP, INBOX is the only name whose case doesn't matter.
fn usual_spelling(name: Str) -> Text {
  composed = unicode.nfc(name)
  (top, _) = composed.cut('/')
  if top.equals_no_case_ascii("INBOX") { "INBOX{composed[top.size..]}" } else { composed }
}

fn is_folder(name: Str) -> Bool {
  name.size <= max_name_size
    and name.split('/').all(level => not level.is_empty() and unicode.trim(level) == level)
}

expect named("inBox") == inbox
expect named("inbox/Work") == "INBOX/Work"
expect named("inboxes") == "inboxes"
expect named("Cafe\u{301}") == "Caf\u{e9}"
expect named(each("", " ", "Work ", "/Work", "Work/", "a//b", "a/ b")) is none
expect named("x".repeat(255)) is not none and named("x".repeat(256)) is none
