// Finds the text that a reader sees in HTML. It builds no tree, so nesting costs little.
import html { Tag }
import html/appearance
import ./html_reader { Reader }

pub fn of(source: Str) -> Text { text_in(source, is_in_fallback: false) }

fn text_in(source: Str, is_in_fallback: Bool) -> Text {
  var text = "", tokens = Reader(source)
  while tokens.next() is some(token) {
    match token {
      :start(tag) if holds_fallback(tag) and not tokens.is_in_picture() => {
        fallback = raw_contents(edit tokens)

        // Going deeper would take a pass over the rest of the source for each level.
        // allow(may-not-terminate): so this recurses only once.
        if not is_in_fallback { text.add(" {text_in(fallback, is_in_fallback: true)} ") }
      }
      :start(Tag { name, .. }) | :end(name) => if appearance.separates_words(name) {
        text.push(' ')
      }
      :text(run) => text.add(run)
      :comment(_) => {}
    }
  }

  text
}

// These hold HTML for a reader who can't be shown a frame or a plug-in. The tokenizer returns it as
// text, with its markup still in it.
fn holds_fallback(tag: Tag) -> Bool { tag.name is "iframe" | "noframes" | "noembed" }

fn raw_contents(edit tokens: Reader) -> Text {
  var contents = ""
  while tokens.next() is some(:text(run)) { contents.add(run) }

  contents
}
