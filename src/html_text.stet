// Finds the text that a reader sees in HTML. It builds no tree, so nesting costs nothing.
import html { Tag, Tokenizer }
import html/appearance

pub fn of(source: Str) -> Text { text_in(source, is_in_fallback: false) }

fn text_in(source: Str, is_in_fallback: Bool) -> Text {
  var text = "", tokens = html.tokenizer(source)
  while tokens.next() is some(token) {
    match token {
      :start(tag) if is_unseen(tag) => skip_contents(edit tokens, tag)
      :start(tag) if holds_fallback(tag) => {
        fallback = raw_contents(edit tokens)

        // Going deeper would take a pass over the rest of the source for each level.
        // allow(may-not-terminate): so this recurses only once.
        if not is_in_fallback { text.add(" {text_in(fallback, is_in_fallback: true)} ") }
      }
      :start(Tag { name, .. }) | :end(name) => if appearance.separates_words(name) {
        text.push(' ')
      }
      :text(run) => text.add(run)
      :comment(_) => {}
    }
  }

  text
}

fn is_unseen(tag: Tag) -> Bool {
  tag.name is "title" | "style" | "script" and has_contents(tag)
}

// Only in SVG and MathML does `/>` end an element.
fn has_contents(tag: Tag) -> Bool {
  not (tag.is_self_closing and (tag.foreign or tag.name == "svg"))
}

// In SVG, these elements can hold others, and one that's left open ends with its picture.
fn skip_contents(edit tokens: Tokenizer, element: Tag) {
  var open: List<Text> = [element.name]
  while open.last() is some(innermost) and tokens.next() is some(token) {
    match token {
      :start(tag) if is_unseen(tag) => open.push(tag.name)
      :start(tag) if tag.name == "svg" and has_contents(tag) => open.push(tag.name)
      :end(name) if name == innermost => _ = open.pop()
      :end("svg") => while open.pop() is some(name) and name != "svg" {}
      else => {}
    }
  }
}

// These hold HTML for a reader who can't be shown a frame or a plug-in. The tokenizer returns it as
// text, with its markup still in it.
fn holds_fallback(tag: Tag) -> Bool {
  tag.name is "iframe" | "noframes" | "noembed" and not tag.foreign
}

fn raw_contents(edit tokens: Tokenizer) -> Text {
  var contents = ""
  while tokens.next() is some(:text(run)) { contents.add(run) }

  contents
}
