// What recordings, timings and programs share: they're read a line at a time, and may have
// comments.

// A mistake in a file. Lines count from 1.
pub data BadLine { number: Int, problem: Text }

// A line without its comment or the space around it.
pub data Line { number: Int, text: Str }

// Returns the lines that have something on them before any `comment_mark`.
pub fn content_lines(text: Str, comment_mark: Str) -> List<Line> {
  var found = List<Line>()

  // An editor may put a byte order mark before one that's already there. This skips one, and
  // `lines` skips the other.
  for index, line in text.trim_prefix("\u{feff}").lines() {
    if content_of(line, index + 1, comment_mark) is some(content) { found.push(content) }
  }

  found
}

pub fn content_of(line: Str, number: Int, comment_mark: Str) -> Line? {
  // Several lines that end with CR would count as one, and a comment in it would hide the rest.
  if line.trim().has('\r') {
    fail BadLine { number, problem: "a line has to end with LF or CR LF, and not CR alone" }
  }

  text = line.cut_text(comment_mark).0.trim()
  if text.is_empty() { none } else { Line { number, text } }
}

pub fn Line.mistake(self, take problem: Text) -> BadLine { BadLine { number: @number, problem } }

expect content_lines("\u{feff}a # b\r\n\n # c\n\td", "#")
  == [Line { number: 1, text: "a" }, Line { number: 4, text: "d" }]
