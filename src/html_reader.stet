// Reads the tokens of HTML, apart from those in a `title`, a `style` or a `script`.
//
// Markup has other rules in a picture, which is an `svg` or a `math`. The library's tokenizer can't
// tell where a picture that's left open ends, so this keeps track of that in its place.
import html { Tag, Token, Tokenizer }

type Language = html | svg | math

type Element { name: Text, language: Language, holds_html: Bool, is_seen: Bool }

pub type Reader {
  source: Str,  // What `tokens` is reading, which is the whole page until a picture begins.
  tokens: Tokenizer,

  // The open elements, from the outermost that's a picture or isn't seen.
  open: List<Element> = [],

  // How many elements of each name are open, in `open` or around it. So an end tag that closes
  // nothing takes no search.
  counts: Map<Text, Int> = Map(),
}

pub fn Reader.new(source: Str) -> Reader { Reader { source, tokens: html.tokenizer(source) } }

pub fn Reader.next(edit self) -> Token? {
  loop {
    token = try if @is_in_picture() { @next_in_picture() } else { @tokens.next() }
    is_seen = match token {
      :start(tag) => @start(tag)
      :end(name) => @end(name)
      :text(_) | :comment(_) => @is_seen()
    }

    if is_seen { return token }
  }
}

// Whether the innermost open element is one of SVG or MathML.
pub fn Reader.is_in_picture(self) -> Bool { @open.last()?.language is some(:svg | :math) }

fn Reader.holds_html(self) -> Bool { @open.last()?.holds_html else true }

fn Reader.is_seen(self) -> Bool { @open.last()?.is_seen else true }

// Each token gets a new tokenizer, which has no idea of its own about what's open.
fn Reader.next_in_picture(edit self) -> Token? {
  var rest = @source[@tokens.position..], text = ""
  if rest.strip_prefix("<![CDATA[") is some(section) {
    (inside, after) = section.cut_text("]]>")
    text.add(inside)
    rest = after else ""
  }

  @source = rest
  @tokens = html.tokenizer(rest)
  text.add(rest[..@tokens.position])  // It skips a U+FEFF, but here that's text.
  if text.is_empty() { @tokens.next() } else { :text(text) }
}

// Returns whether the element is seen.
fn Reader.start(edit self, tag: Tag) -> Bool {
  if not @holds_html() and html.is_breakout_tag(tag) { @leave_picture() }

  language = @language_of(tag.name)
  is_empty = if language is :html { html.is_void(tag.name) } else { tag.is_self_closing }
  if is_empty { return @is_seen() }

  is_seen = @is_seen() and tag.name is not "title" | "style" | "script"
  @counts.increment(tag.name)
  if language is not :html or not is_seen or not @open.is_empty() {
    @open.push(Element { name: tag.name, language, holds_html: holds_html(tag, language), is_seen })
  }

  is_seen
}

// Closes the innermost element of this name, and all that's in it. Returns whether the tag is seen.
fn Reader.end(edit self, name: Str) -> Bool {
  if name is "p" | "br" { @leave_picture() }
  if @counts.get(name) is none | some(0) { return @is_seen() }

  while @close_innermost() is some(element) {
    if element.name == name { return element.is_seen }
  }

  @counts[name] -= 1
  true
}

fn Reader.leave_picture(edit self) {
  while not @holds_html() { _ = @close_innermost() }
}

fn Reader.close_innermost(edit self) -> Element? {
  element = try @open.pop()
  @counts[element.name] -= 1
  element
}

// Returns the language of an element that starts here.
fn Reader.language_of(self, name: Str) -> Language {
  if @open.last() is some(parent) and not parent.holds_html {
    return if parent.name == "annotation-xml" and name == "svg" { :svg } else { parent.language }
  }

  Language.from_name(name) else :html
}

// These are the HTML standard's integration points.
fn holds_html(tag: Tag, language: Language) -> Bool {
  match language {
    :html => true
    :svg => tag.name is "foreignobject" | "desc" | "title"
    :math if tag.name == "annotation-xml" =>
      tag.get("encoding")?.lower_ascii() is some("text/html" | "application/xhtml+xml")
    :math => tag.name is "mi" | "mo" | "mn" | "ms" | "mtext"
  }
}
