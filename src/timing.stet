// The length of a frame, and the timings on which two builds of the machine may disagree.
import ./lines { BadLine, content_lines }

pub const cycles_per_line = 32
pub const lines_per_frame = 64
pub const cycles_per_frame = cycles_per_line * lines_per_frame

// A frame begins with this many lines on which nothing is drawn.
pub const blank_lines = 4

pub type ScanLine = Int where 0 <= it < lines_per_frame

// How many of a frame's cycles have run, which is also the number of the next one.
pub type Cycle = Int where 0 <= it <= cycles_per_frame

// README.md says what each one does.
pub table Setting     | low: u8 | high: u8 | standard: u8 {
  multiply_cycles     | 1       | 16       | 4
  pad_line            | 0       | 63       | 0
  timer_reload_cycles | 0       | 32       | 4
  timer_rest_lines    | 0       | 63       | 0
  video_lock_cycles   | 0       | 32       | 8
  sound_fade_lines    | 1       | 255      | 64
  sound_delay_lines   | 0       | 63       | 0
}

// A set of settings. The table's first is the lowest bit.
pub data Settings { bits: u8 where it < 128 }

pub fn Settings.of(is_wanted: fn(Setting) -> Bool) -> Settings {
  claim every setting: Setting { result.has(setting) == is_wanted(setting) }

  var bits: u8 = 0
  for setting in Setting.all {
    if is_wanted(setting) { bits |= 1 << Int(setting) }
  }

  Settings { bits }
}

pub fn Settings.has(self, setting: Setting) -> Bool { (@bits >> Int(setting)) & 1 != 0 }

pub fn Settings.size(self) -> Size {
  claim result == Setting.all.count(setting => @has(setting))

  @bits.count_ones()
}

pub fn Settings.is_within(self, other: Settings) -> Bool {
  claim result == every setting: Setting { other.has(setting) or not @has(setting) }

  @bits & ~other.bits == 0
}

pub fn Settings.without(self, other: Settings) -> Settings {
  claim every setting: Setting {
    result.has(setting) == (@has(setting) and not other.has(setting))
  }

  Settings { bits: @bits & ~other.bits }
}

// They're in the table's order.
pub fn Settings.list(self) -> List<Setting> { Setting.all.filter(setting => @has(setting)) }

// Every set within this one, from the empty set to this one itself.
pub fn Settings.subsets(self) -> List<Settings> {
  claim every settings: Settings { result.has(settings) == settings.is_within(self) }

  var subsets = List<Settings>()
  for bits in 0..128 {
    invariant every settings: Settings {
      subsets.has(settings) == (settings.bits < bits and settings.is_within(self))
    }

    subset = Settings { bits: u8(bits) }
    if subset.is_within(self) { subsets.push(subset) }
  }

  subsets
}

pub type Timing { values: [u8; 7] }
  claim every setting: Setting { setting.low <= @values[Int(setting)] <= setting.high }

pub inline fn Timing.get(self, setting: Setting) -> u8 { @values[Int(setting)] }

pub fn Timing.differences(self, other: Timing) -> Settings {
  claim every setting: Setting { result.has(setting) == (@get(setting) != other.get(setting)) }

  Settings.of(setting => @get(setting) != other.get(setting))
}

// This timing, with some settings taken from another.
pub fn Timing.mixed(self, other: Timing, taken: Settings) -> Timing {
  claim every setting: Setting {
    result.get(setting) == if taken.has(setting) { other.get(setting) } else { @get(setting) }
  }

  var values = @values
  for setting in Setting.all {
    if taken.has(setting) { values[Int(setting)] = other.get(setting) }
  }

  Timing { values }
}

// Reads lines such as `multiply_cycles = 5`. A setting that's left out has its standard value.
pub fn Timing.parse(text: Str) -> Timing {
  var values = [u8(0); 7], seen = List<Setting>()
  for setting in Setting.all { values[Int(setting)] = setting.standard }
  for line in content_lines(text, "#") {
    (name, some(digits)) = line.text.cut('=') else fail line.mistake("expected NAME = NUMBER")
    setting = Setting.from_name(name.trim()) else {
      known = Setting.all.map(setting => setting.name).join(", ")
      fail line.mistake("there's no setting `{name.trim()}`, only {known}")
    }

    if seen.has(setting) { fail line.mistake("{setting.name} is set twice") }
    seen.push(setting)
    if digits.trim().parse_digits(10) is some(value) and setting.low <= value <= setting.high {
      values[Int(setting)] = u8(value)
    } else {
      fail line.mistake("{setting.name} has to be from {setting.low} to {setting.high}")
    }
  }

  Timing { values }
}

// Gives every setting, even a standard one.
pub fn Timing.to_text(self) -> Text {
  Setting.all.map(setting => "{setting.name} = {@get(setting)}\n").join("")
}

test "reads settings, and leaves the others standard" {
  timing = Timing.parse("# a port\nmultiply_cycles=16\n pad_line = 3 # late\n")
  expect Setting.all.map(setting => timing.get(setting)) == [16, 3, 4, 0, 8, 64, 0]
}

test "each setting has the range that README.md gives" {
  (name, low, high) = each(
    ("multiply_cycles", 1, 16),
    ("pad_line", 0, 63),
    ("timer_reload_cycles", 0, 32),
    ("timer_rest_lines", 0, 63),
    ("video_lock_cycles", 0, 32),
    ("sound_fade_lines", 1, 255),
    ("sound_delay_lines", 0, 63),
  )
  setting = Setting.from_name(name) else panic("no such setting")
  for value in low..=high {
    expect Timing.parse("{name} = {value}").get(setting) == value
  }

  expect Timing.parse("{name} = {each(low - 1, high + 1)}") fails BadLine { number: 1, .. }
}

test "names the line of a mistake" {
  line = each(
    "speed = 1",
    "multiply_cycles",
    "multiply_cycles = 0",
    "multiply_cycles = 17",
    "multiply_cycles = x",
    "pad_line = 1",
  )
  expect Timing.parse("pad_line = 1\n{line}") fails BadLine { number: 2, .. }
}

test "a mix takes just the chosen settings from the other timing" {
  ours = Timing.parse("multiply_cycles = 5\npad_line = 1")
  theirs = Timing.parse("pad_line = 1\ntimer_rest_lines = 2\nsound_delay_lines = 3")
  differing = ours.differences(theirs)
  expect differing.list() == [:multiply_cycles, :timer_rest_lines, :sound_delay_lines]
  expect ours.mixed(theirs, differing) == theirs

  taken = differing.without(Settings.of(setting => setting is :timer_rest_lines | :pad_line))
  expect ours.mixed(theirs, taken) == Timing.parse("pad_line = 1\nsound_delay_lines = 3")
}

test "a set's subsets are each choice of its settings, once" (settings: Settings) {
  lists = settings.subsets().map(subset => subset.list())
  expect lists.size == 1 << settings.list().size and Set.of(lists).size == lists.size
  expect lists.all(list => list.all(setting => settings.has(setting)))
}
