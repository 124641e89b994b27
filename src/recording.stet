// An input recording: which buttons were held in each frame.
part recording_text

import ./lines { BadLine, Line, content_of }

pub const frames_per_second = 60

// One bit for each button that's held.
pub type Buttons = u8 where it < 16

pub table Button | bit: Buttons {
  left           | 1
  right          | 2
  a              | 4
  b              | 8
}

pub data Run { frames: Size, buttons: Buttons }

// A run is kept as a piece for each digit of its length in base 512 that isn't 0, highest first. So
// one of under eight seconds takes two bytes.
const digit_bits = 9
const base = 1 << digit_bits

// From the top, a digit, three bits for the digit's place, and the buttons.
type Piece { bits: u16 }

inline fn Piece.new(digit: Int, place: Int, buttons: Buttons) -> Piece {
  Piece { bits: u16(digit << 7 | place << 4 | buttons) }
}

spec fn Piece.length(self) -> Int { (@bits >> 7) << (digit_bits * ((Int(@bits) >> 4) & 7)) }

inline fn Piece.frames(self) -> Size {
  claim result == @length()

  (digit, place) = (Int(@bits >> 7), (Int(@bits) >> 4) & 7)
  if place == 0 { return digit }
  digit << (digit_bits * place)
}

inline fn Piece.buttons(self) -> Buttons { u8(@bits & 15) }

// No run is empty, and neighbors have different buttons.
pub type Recording { pieces: List<Piece> = [], pub readonly frames: Size = 0 }

// A place between two frames of a recording. A new one is at the start.
pub type Cursor { pub readonly frame: Size = 0, piece: Size = 0, frames_into_piece: Size = 0 }

pub fn Cursor.new() -> Cursor { Cursor {} }

// The buttons that are held in a frame.
pub spec fn Recording.buttons_at(self, frame: Int) -> Buttons { buttons_from(@pieces, 0, frame) }

// The same, if frames are counted from the start of one of the pieces.
spec fn buttons_from(pieces: [Piece], at: Int, frame: Int) -> Buttons {
  decreases pieces.size - at

  if not 0 <= at < pieces.size { return 0 }
  if frame < pieces[at].length() { return pieces[at].buttons() }
  buttons_from(pieces, at + 1, frame - pieces[at].length())
}

// What follows the cursor is this recording, from the cursor's frame on.
pub spec fn Recording.has_cursor(self, cursor: Cursor) -> Bool {
  every frame in cursor.frame..@frames {
    @buttons_at(frame)
      == buttons_from(@pieces, cursor.piece, cursor.frames_into_piece + frame - cursor.frame)
  }
}

pub fn Recording.new() -> Recording { Recording {} }

pub inline fn Recording.add(edit self, run: Run) {
  claim @frames == old @frames + run.frames

  @frames += run.frames

  // Whether a run joins the last one is hard to predict, so a short one is added without a branch.
  if @pieces.last() is some(last) {
    joins = Int(last.buttons() == run.buttons)
    frames = run.frames + joins * last.frames()
    if 0 < frames < base {
      @pieces.truncate(@pieces.size - joins)
      @pieces.push(Piece(frames, 0, run.buttons))
      return
    }
  }

  add_pieces(edit @pieces, run)
}

fn add_pieces(edit pieces: List<Piece>, run: Run) {
  var frames = run.frames
  while pieces.last() is some(last) and last.buttons() == run.buttons {
    frames += last.frames()
    pieces.truncate(pieces.size - 1)
  }

  for place in reverse 0..frames.bit_width().ceil_div(digit_bits) {
    digit = (frames >> (digit_bits * place)) % base
    if digit > 0 { pieces.push(Piece(digit, place, run.buttons)) }
  }
}

// Moves a cursor on to the frame `end`, and visits what it passes. A long run may come in parts.
pub inline fn Recording.read(self, edit cursor: Cursor, end: Size, visit: fn(Run)) {
  require cursor.frame <= end <= @frames

  var left = end - cursor.frame, at = cursor.piece, used = cursor.frames_into_piece
  while left > 0 {
    piece = @pieces[at]
    frames = piece.frames() - used
    visit(Run { frames: min(frames, left), buttons: piece.buttons() })
    if frames > left {
      used += left
      break
    }

    (left, at, used) = (left - frames, at + 1, 0)
  }

  cursor = Cursor { frame: end, piece: at, frames_into_piece: used }
}

// Moves a cursor past the next of those runs, and returns it.
pub inline fn Recording.next_run(self, edit cursor: Cursor, end: Size) -> Run {
  require cursor.frame < end <= @frames
  claim cursor.frame == (old cursor).frame + result.frames and cursor.frame <= end
  claim if @has_cursor(old cursor) {
    @has_cursor(cursor)
      and every frame in (old cursor).frame..cursor.frame { @buttons_at(frame) == result.buttons }
  }

  piece = @pieces[cursor.piece]
  frames = piece.frames() - cursor.frames_into_piece
  left = end - cursor.frame
  if frames > left {
    cursor = Cursor { ..cursor, frame: end, frames_into_piece: cursor.frames_into_piece + left }
    return Run { frames: left, buttons: piece.buttons() }
  }

  cursor = Cursor { frame: cursor.frame + frames, piece: cursor.piece + 1 }
  Run { frames, buttons: piece.buttons() }
}

pub fn Recording.skip(self, edit cursor: Cursor, end: Size) {
  @read(edit cursor, end, _ => {})
}

pub fn Recording.runs(self) -> List<Run> {
  var runs = List<Run>()
  for piece in @pieces {
    if edit runs.last() is some(last) and last.buttons == piece.buttons() {
      last.frames += piece.frames()
    } else {
      runs.push(Run { frames: piece.frames(), buttons: piece.buttons() })
    }
  }

  runs
}

// Returns the frames from `start` up to `end`.
pub fn Recording.slice(self, start: Size, end: Size) -> Recording {
  claim result.frames <= end - start and end <= @frames

  var sliced = Recording()
  sliced.add_frames(self, start, end)
  sliced
}

// Returns this recording with `run` in place of the frames from `start` up to `end`.
pub fn Recording.spliced(self, start: Size, end: Size, run: Run) -> Recording {
  claim result.frames <= @frames - (end - start) + run.frames

  var edited = @slice(0, start)
  edited.add(run)
  edited.add_frames(self, end, @frames)
  edited
}

// Returns this recording with so many frames of no buttons before it.
pub fn Recording.after_idling(self, frames: Size) -> Recording {
  @spliced(0, 0, Run { frames, buttons: 0 })
}

fn Recording.add_frames(edit self, from: Recording, start: Size, end: Size) {
  require start <= end <= from.frames
  claim @frames <= old @frames + end - start

  var cursor = Cursor()
  from.skip(edit cursor, start)
  var last = copy cursor
  from.skip(edit last, end)
  @pieces.reserve(last.piece - cursor.piece + 1)

  // The first and last runs may be cut short or joined. Those between them stay as they are.
  first_run_end = from.end_of_run(cursor)
  if first_run_end < end {
    from.read(edit cursor, first_run_end, run => @add(run))
    @pieces.extend(from.pieces[cursor.piece..last.piece])
    @frames += end - last.frames_into_piece - cursor.frame
    cursor = Cursor { frame: end - last.frames_into_piece, piece: last.piece }
  }

  from.read(edit cursor, end, run => @add(run))
}

// Where the run that's after the cursor ends.
fn Recording.end_of_run(self, cursor: Cursor) -> Size {
  var end = cursor.frame - cursor.frames_into_piece
  for piece in @pieces[cursor.piece..] {
    if piece.buttons() != @pieces[cursor.piece].buttons() { break }
    end += piece.frames()
  }

  end
}

// The first frame from `start` in which a button is held, or else the end.
pub fn Recording.end_of_idling(self, start: Size) -> Size {
  var cursor = Cursor()
  @skip(edit cursor, start)
  if @pieces.get(cursor.piece)?.buttons() == 0 { @end_of_run(cursor) } else { start }
}
