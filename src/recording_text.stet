// A recording's text has a line for each run of frames, such as `12 left+a`, or `30 -` for no
// buttons.
part of recording

// This only keeps sums of frames from overflowing. It's 148,000 years of play.
const max_frames = 1 << 48

pub fn Recording.to_text(self) -> Text {
  var text = ""
  for run in @runs() { text.add("{run.frames} {names_of(run.buttons)}\n") }
  text
}

fn names_of(buttons: Buttons) -> Text {
  names = Button.all.filter(button => buttons & button.bit != 0).map(button => button.name)
  if names.is_empty() { "-" } else { names.join("+") }
}

pub fn Recording.parse(text: Str) -> Recording {
  var parser = Parser()
  parser.add(text)
  parser.finish() else panic("a Str is UTF-8")
}

// Reads a recording's text in chunks, which may end anywhere.
pub type Parser {
  recording: Recording = Recording(),
  lines: Int = 0,
  unfinished_line: List<u8> = [],
  first_mistake: BadLine? = none,
  is_utf8: Bool = true,
}

pub fn Parser.new() -> Parser { Parser {} }

pub fn Parser.add(edit self, chunk: [u8]) {
  var at = 0
  loop {
    if @unfinished_line.is_empty() { at = @add_plain_lines(chunk, at) }
    (line, rest) = chunk[at..].cut('\n')
    @unfinished_line.extend(line)
    if rest is none { return }
    @finish_line()
    at += line.size + 1
  }
}

// Returns none if the text isn't UTF-8, even if it has a mistake before that.
pub fn Parser.finish(take self) -> Recording? {
  @finish_line()
  if not @is_utf8 { return none }
  if @first_mistake is some(mistake) { fail mistake }
  take @recording
}

fn Parser.finish_line(edit self) {
  @lines += 1
  if @unfinished_line.utf8() is some(text) {
    // An editor may put a byte order mark before one that's already there. So two are skipped, as
    // they are in a timing.
    whole = if @lines == 1 { text.trim_prefix("\u{feff}").trim_prefix("\u{feff}") } else { text }
    if @first_mistake is none {
      add_content(edit @recording, whole, @lines) catch e { @first_mistake = e }
    }
  } else {
    @is_utf8 = false
  }

  @unfinished_line.clear()
}

fn add_content(edit recording: Recording, text: Str, number: Int) {
  if content_of(text, number, "#") is some(line) { add_line(edit recording, line) }
}

fn add_line(edit recording: Recording, line: Line) {
  [count, buttons] = line.text.words().list() else fail line.mistake(
    "expected a number of frames and the buttons, as in `12 left+a` or `30 -`"
  )

  frames = count.parse_digits(10) else fail line.mistake("{count} isn't a number of frames")
  if frames > max_frames - recording.frames { fail line.mistake("too many frames to count") }
  recording.add(Run { frames, buttons: parse_buttons(buttons, line) })
}

fn parse_buttons(names: Str, line: Line) -> Buttons {
  if names == "-" { return 0 }
  var buttons: Buttons = 0
  for name in names.split('+') {
    button = Button.from_name(name)
      else fail line.mistake("there's no button `{name}`, only left, right, a and b")

    buttons |= button.bit
  }

  buttons
}

// What `names_of` returns for some buttons, padded with zeros.
data Spelling { bytes: [u8; 16] = [0; 16], size: u8 = 0, buttons: Buttons = 0 }

const slot_count = 32

const spellings: List<Spelling> = spellings_by_slot()

fn spellings_by_slot() -> List<Spelling> {
  var slots = List.filled(slot_count, Spelling {})
  for buttons in 0..16 {
    names = names_of(u8(buttons))
    edit spelling = slots[slot_of(names.size, names[0], names[names.size - 1])]
    if spelling.size != 0 { panic("two spellings share a slot") }
    spelling.bytes[..names.size].copy_from(names)
    (spelling.size, spelling.buttons) = (u8(names.size), u8(buttons))
  }

  slots
}

// A cheap hash of a spelling's length and its first and last letters. Any formula will do that
// gives each of the 16 spellings its own slot, as this one happens to. If a new name breaks that,
// `spellings_by_slot` stops the build. Other text gets some slot too, so the caller compares it.
inline fn slot_of(size: Int, first: u8, last: u8) -> Int {
  (size + 4 * Int(first) + last) & (slot_count - 1)
}

// The most that's looked at for a plain line.
const window = 40

// Adds lines that are as `to_text` writes them, with up to four digits, and LF or CR LF. Returns
// where the first other line begins, or one that's too near the chunk's end.
simd fn Parser.add_plain_lines(edit self, chunk: [u8], start: Int) -> Int {
  var at = start, lines = 0
  while at <= chunk.size - window {
    line = chunk[at..at + window]
    digits = positions_of(line, ' ').trailing_zeros()
    line_feed = positions_of(line, '\n').trailing_zeros()
    if not (1 <= digits <= 4 and digits + 1 < line_feed < 32) { break }

    end = line_feed - Int(line[line_feed - 1] == '\r')
    size = end - digits - 1
    spelling = spellings[slot_of(size, line[digits + 1], line[end - 1])]
    var same: u32 = 0
    for k in 0..16 {
      same |= if line[digits + 1 + k] == spelling.bytes[k] { u32(1) << k } else { 0 }
    }

    if size == 0 or size != spelling.size or (~same).trailing_zeros() < size { break }

    frames = four_digits((line.load_le32(0) ^ 0x30_30_30_30) <<% (32 - 8 * digits)) else break
    if frames > max_frames - @recording.frames { break }
    @recording.add(Run { frames, buttons: spelling.buttons })
    at += line_feed + 1
    lines += 1
  }

  @lines += lines
  at
}

// Has a bit for each of the first 32 bytes.
inline fn positions_of(line: [u8], byte: u8) -> u32 {
  require line.size >= 32

  var found: u32 = 0
  for k in 0..32 {
    found |= if line[k] == byte { u32(1) << k } else { 0 }
  }

  found
}

// Each byte has to be from 0 to 9, and the lowest is the thousands.
inline fn four_digits(digits: u32) -> Int? {
  if ((digits +% 0x06_06_06_06) | digits) & 0xf0_f0_f0_f0 != 0 { return none }
  pairs = 10 * Int(digits) + Int(digits >> 8)
  100 * (pairs & 255) + ((pairs >> 16) & 255)
}
