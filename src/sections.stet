// Splits a file into headings and the `name = value` entries below them.
import unicode

// A mistake in the file, worded for whoever wrote it. It has no line if it's about the whole file.
pub data Problem { line: Int?, message: Text }

pub data Entry { line: Int, name: Text, value: Text }
pub data Section { line: Int, heading: Text, entries: List<Entry> = [] }

pub fn decode(input: [u8]) -> Str {
  if input.find_invalid_utf8() is some(at) {
    // The invalid byte is kept, so that its line counts even if it's the first thing there.
    line = lines(input[..at + 1].utf8_lossy()).size
    fail Problem { line, message: "this line isn't UTF-8 text; save the file as UTF-8" }
  }

  input.utf8() else never
}

pub fn split(text: Str) -> List<Section> {
  var sections = List<Section>()
  for index, typed in lines(text) {
    line = index + 1
    content = content_of(line, typed)
    if content.is_empty() { continue }

    if content.cut('=') is (name, some(value)) {
      if starts_with_heading(name) {
        fail Problem {
          line,
          message: `a heading needs a line of its own, so start a new line after ":"`,
        }
      }

      edit section = sections.last()
        else fail Problem { line, message: `expected a heading first, such as "purchase:"` }
      if name.is_blank() { fail Problem { line, message: `expected a name before "="` } }
      section.entries.push(Entry { line, name: name.trim(), value: value.trim() })
    } else {
      heading = content.strip_suffix(":") else fail Problem {
        line,
        message: `expected "name = value", or a heading that ends with ":"`,
      }

      sections.push(Section { line, heading: heading.trim() })
    }
  }

  sections
}

// A colon isn't enough, since a name may have one, as "mince 80:20" does.
fn starts_with_heading(text: Str) -> Bool {
  (heading, some(_)) = text.cut(':') else return false
  heading.cut(' ').0.lower_ascii() is "cut" | "grind" | "purchase" | "prices"
}

// `Str.lines` only knows LF and CR LF, so a comment would run on past any other line break.
fn lines(text: Str) -> List<Str> {
  text.lines().flat_map(line => unicode.split_where(line, is_line_break))
}

// Unicode's mandatory line breaks. The range is LF, vertical tab, form feed and CR.
fn is_line_break(c: Char) -> Bool { c is '\n'..='\r' | '\u{85}' | '\u{2028}' | '\u{2029}' }

// Drops any comment. Leaves one plain space between words and no invisible marks, so that neither
// tells names apart.
fn content_of(line: Int, typed: Str) -> Text {
  var visible = ""
  for c in typed.chars {
    if not is_invisible_mark(c) { visible.push_char(c) }
  }

  (content, comment) = visible.cut('#')
  if content.bytes.last() is some('0'..='9') and comment?.get(0) is some('0'..='9') {
    fail Problem { line, message: `"#" starts a comment, so it can't go between two digits` }
  }

  unicode.words(content).join(" ")
}

// These come in unseen when text is pasted or files are joined: a byte order mark, a zero-width
// space, a word joiner and the direction marks. U+200C and U+200D stay, since they shape letters.
fn is_invisible_mark(c: Char) -> Bool {
  c is '\u{feff}' | '\u{200b}' | '\u{2060}' | '\u{200e}' | '\u{200f}' | '\u{61c}'
}

test "comments, blank lines, spacing and line endings don't matter" {
  expect split("\u{feff}# Lamb\r\n\r\ncut  leg :\r\n\tleg\u{a0} steak=2 # thick\r\nprices:") == [
    Section {
      line: 3,
      heading: "cut leg",
      entries: [Entry { line: 4, name: "leg steak", value: "2" }],
    },
    Section { line: 5, heading: "prices" },
  ]
}

test "joiners are part of how a name is spelled" {
  heading = "cut چرخ\u{200c}کرده\u{200d}"
  expect split("{heading}:") == [Section { line: 1, heading }]
}

test "a line that is neither a heading nor an entry is refused" {
  expect split("loin = 2") fails Problem { line: 1, .. }
  expect split("cut leg:\n{each("loin 2", "= 2", "loin: 2", "rib #109 = 2")}") fails Problem {
    line: 2,
    ..,
  }
}
