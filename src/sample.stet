// A saved message that scripts are tried against.

pub const max_message_size = 1 << 20

pub type SampleName = Text where is_sample_name(it)

fn is_sample_name(text: Str) -> Bool {
  1 <= text.size <= 64
    and text.bytes.all(c => c is 'a'..='z' | 'A'..='Z' | '0'..='9' | '.' | '-' | '_')
}

pub fn is_recent(name: SampleName) -> Bool { name.starts_with("recent-") }

// The message is kept exactly as it was sent, and is shared so that a Sample is cheap to copy.
pub data Sample { message: Frozen<List<u8>> }
