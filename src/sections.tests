// Types lines in the ways that editors and pasting do, and expects to get back the lines one sees.

// These are all of Unicode's mandatory line breaks.
table Ending          | text: Str {
  lf                  | "\n"
  cr_lf               | "\r\n"
  cr                  | "\r"
  vertical_tab        | "\u{b}"
  form_feed           | "\u{c}"
  next_line           | "\u{85}"
  line_separator      | "\u{2028}"
  paragraph_separator | "\u{2029}"
}

table Comment  | text: Str {
  absent       | ""
  empty        | "#"
  like_entry   | " # rib\t=\u{a0}1"
  like_heading | " # lot #4, cut rib:"
}

// A blank line has a space, since a CR and then an empty line with an LF would be one CR LF.
table Content | text: Str {
  blank       | " "
  heading     | "cut leg:"
  entry       | "leg steak = 2.5"
}

data TypedLine { content: Content, comment: Comment, ending: Ending }

test "every line is read by itself, with its own number" (lines: List<TypedLine>) {
  var text = "purchase:\n"
  var expected: List<Section> = [Section { line: 1, heading: "purchase" }]
  for at, typed in lines {
    line = at + 2
    text.add("{typed.content.text}{typed.comment.text}{typed.ending.text}")
    match typed.content {
      :blank => {}
      :heading => expected.push(Section { line, heading: "cut leg" })
      :entry =>
        expected[expected.size - 1].entries.push(Entry { line, name: "leg steak", value: "2.5" })
    }
  }

  expect split(text) == expected
}
