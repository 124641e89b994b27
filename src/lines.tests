import ./recording { Recording }
import ./timing { Setting, Timing }

table Ending | text: Str {
  lf         | "\n"
  cr_lf      | "\r\n"
  cr_cr_lf   | "\r\r\n"
  cr         | "\r"
}

// How a line is written: with a comment on the line above or beside it, and with which ending.
data Style { has_heading: Bool, has_remark: Bool, ending: Ending }

fn written(lines: [Text], styles: [Style]) -> Text {
  var text = ""
  for at, style in styles {
    if style.has_heading { text.add("# a heading{style.ending.text}") }
    text.add("{lines[at]}{if style.has_remark { " # a remark" } else { "" }}{style.ending.text}")
  }

  text
}

fn may_be_refused(styles: [Style]) -> Bool { styles.any(style => style.ending is :cr) }

test "however its lines end, a recording is read whole or is refused" (styles: List<Style>) {
  text = written(List.filled_by(styles.size, _ => "3 left"), styles)
  recording = Recording.parse(text) catch _ {
    expect may_be_refused(styles)
    return
  }

  expect recording.frames == 3 * styles.size
}

test "and so is a timing" (all_styles: List<Style>) {
  styles = all_styles.first_items(Setting.all.size)
  text = written(Setting.all.map(setting => "{setting.name} = 9"), styles)
  timing = Timing.parse(text) catch _ {
    expect may_be_refused(styles)
    return
  }

  expect Setting.all.count(setting => timing.get(setting) == 9) == styles.size
}

test "a timing may begin with two byte order marks, as a recording may, but not with three" {
  mark = "\u{feff}"
  expect Timing.parse("{mark.repeat(each(1, 2))}pad_line = 9").get(:pad_line) == 9
  expect Timing.parse("{mark.repeat(3)}pad_line = 9") fails BadLine { number: 1, .. }
}
