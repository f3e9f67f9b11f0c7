// Finds where a file's paragraphs are, and the white space that sets them off.
import ./documents { Document }
import ./paragraphs

// The bytes from a paragraph's first letter to its last.
pub data Span { start: Size, end: Size }

// What comes between two paragraphs.
pub data Separator { line_breaks: Int, indent: Text }

pub type Spacing { text: Str, start: Size, pub readonly spans: List<Span> }

// A Document's paragraphs have all its letters, in order, so counting them finds each one.
pub fn Spacing.new(file: Document) -> Spacing {
  text = file.contents
  start = text.size - file.text().size
  var spans = List<Span>(), at: Size = start
  for paragraph in file.paragraphs {
    while text[at].is_space() { at += 1 }
    first = at
    for _ in paragraph.letters {
      while text[at].is_space() { at += 1 }
      at += 1
    }

    spans.push(Span { start: first, end: at })
  }

  Spacing { text, start, spans }
}

// The paragraph as it's written.
pub fn Spacing.body(self, at: Size) -> Str { @text[@spans[at].start..@spans[at].end] }

pub fn Spacing.line_start(self, at: Size) -> Size {
  var start = @spans[at].start
  while start > @start and @text[start - 1] is ' ' | '\t' { start -= 1 }
  start
}

pub fn Spacing.line_end(self, at: Size) -> Size {
  var end = @spans[at].end
  while @text.get(end) is some(' ' | '\t') { end += 1 }
  end
}

pub fn Spacing.indent(self, at: Size) -> Str { @text[@line_start(at)..@spans[at].start] }

fn Spacing.above(self, at: Size) -> Separator? {
  if not (0 < at < @spans.size) { return none }
  between = paragraphs.with_line_feeds(@text[@spans[at - 1].end..@spans[at].start])
  Separator { line_breaks: between.count("\n"), indent: @indent(at) }
}

// How most paragraphs are set off. With only one to go by, it's a blank line.
pub fn Spacing.usual(self) -> Separator {
  require @spans.size > 0

  commonest(List.filled_by(@spans.size, at => at).filter_map(at => @above(at)))
    else Separator { line_breaks: 2, indent: @indent(0) }
}

// Whether a paragraph is set off in this way, as a heading may not be.
pub fn Spacing.is_set_off(self, at: Size, by: Separator) -> Bool {
  @above(at) == by or (@indent(at) == by.indent and @above(at + 1) == by)
}

// The indent that most paragraphs' later lines have.
pub fn Spacing.margin(self) -> Text {
  var indents = List<Text>()
  for at in 0..@spans.size {
    for line in lines_of(@body(at))[1..] {
      indents.push(line[..line.size - line.trim_start().size])
    }
  }

  commonest(indents) else ""
}

pub fn Spacing.line_ending(self) -> Text {
  both = @text.count("\r\n")
  (feeds, returns) = (@text.count("\n") - both, @text.count("\r") - both)
  if feeds >= max(both, returns) { "\n" } else if both >= returns { "\r\n" } else { "\r" }
}

pub fn lines_of(text: Str) -> List<Text> {
  paragraphs.with_line_feeds(text).split('\n').map(line => Text(line))
}

pub fn longest_line(text: Str) -> Int {
  lines_of(text).map(line => line.char_count()).max() else panic("a text has a line")
}

// Of those that tie, it's the last to appear, since headings come first.
fn commonest<T: Key + Copy>(items: [T]) -> T? {
  var counts = Map<T, Int>()
  for item in items { counts.increment(item) }
  counts.keys().reversed().max_by(item => counts[item])
}
