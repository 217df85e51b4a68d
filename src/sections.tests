// Types lines in the ways that editors and pasting do, and expects to get back the lines one sees.
import ./helpers { Ending, problem_of }

table Comment  | text: Str {
  absent       | ""
  empty        | "#"
  like_entry   | " # rib\t=\u{a0}1"
  like_heading | " # lot #4, cut rib:"
}

// A blank line has a space, since a CR and then an empty line with an LF would be one CR LF.
table Content | text: Str {
  blank       | " "
  heading     | "cut leg:"
  entry       | "leg steak = 2.5"
}

data TypedLine { content: Content, comment: Comment, ending: Ending }

test "every line is read by itself, with its own number" (lines: List<TypedLine>) {
  var text = "purchase:\n"
  var expected: List<Section> = [Section { line: 1, heading: "purchase" }]
  for at, typed in lines {
    line = at + 2
    text.add("{typed.content.text}{typed.comment.text}{typed.ending.text}")
    match typed.content {
      :blank => {}
      :heading => expected.push(Section { line, heading: "cut leg" })
      :entry =>
        expected[expected.size - 1].entries.push(Entry { line, name: "leg steak", value: "2.5" })
    }
  }

  expect split(text) == expected
}

// A zero-width space is ignored, so it doesn't keep a "#" apart from a digit.
test "a # that is typed into a line starts a comment, unless it splits two digits" {
  line = each("cost = 1234567890.50", "+ e250 = 0.15 at 19", "cut 12.5 of 109 rib:", "épaule 12=34")
  unseen = each("", "\u{200b}")
  later = each("", " # was 4#2")
  chars = line.char_list()
  for at in 0..=chars.size {
    before = chars[..at].map(c => "{c}").join("")
    typed = "prices:\n{before}{unseen}#{unseen}{line[before.size..]}{later}"
    if 0 < at < chars.size and chars[at - 1].is_digit() and chars[at].is_digit() {
      expect problem_of(() => split(typed))
        == `2: "#" starts a comment, so it can't go between two digits`
    } else {
      cut_short = "prices:\n{before}"
      problem = problem_of(() => split(cut_short))
      expect problem_of(() => split(typed)) == problem
      if problem == "no problem" { expect split(typed) == split(cut_short) }
    }
  }
}
