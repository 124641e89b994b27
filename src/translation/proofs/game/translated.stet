// Terms and lemmas for showing that the translation does what the steps say.
part of state

spec fn State.star_of(self, star: Int) -> Star {
  shapes = @get(:shapes) / 256
  Star {
    x: byte_of(@get(:stars_x), star),
    y: byte_of(@get(:stars_y), star),
    shown_x: byte_of(@get(:stars_shown_x), star),
    shown_y: byte_of(@get(:stars_shown_y), star),
    hit: byte_of(@get(:stars_hit), star),
    shape: byte_of(shapes, star),
  }
}

spec fn State.sound(self) -> Sound {
  Sound {
    pitch: @get(:sound_pitch),
    volume: @get(:sound_volume),
    phase: @get(:sound_phase),
    fade: @get(:sound_fade),
    shake: @get(:shake_sample),
    meter: @get(:meter_sample),
  }
}

spec fn State.game(self, sound_lines: Int) -> Game { Game { ..@named(), sound_lines } }

spec fn State.named(self) -> Game {
  opaque

  claim result.streak == @get(:streak) and result.seed == @get(:seed) and result.sound == @sound()
  claim result.paddle_x == @get(:paddle_x)

  Game {
    paddle_x: @get(:paddle_x),
    paddle_shown_x: @get(:paddle_shown_x),
    paddle_shown_y: @get(:paddle_shown_y),
    paddle_shape: @get(:shapes) % 256,
    speed: @get(:speed),
    clock: @get(:clock),
    streak: @get(:streak),
    score_low: @get(:score) % 256,
    score_high: @get(:score) / 256,
    seed: @get(:seed),
    bar: @get(:bar),
    timer_reload: @get(:timer_reload),
    first: @star_of(0),
    second: @star_of(1),
    third: @star_of(2),
    sound: @sound(),
    sound_lines: 0,
  }
}

spec fn State.point(self, progress: Progress) -> Point {
  Point { game: @game(progress.sound_lines), cycle: progress.cycle, carry: @get(:cpu_carry) == 1 }
}

spec fn State.has_cpu(self, cpu: Cpu) -> Bool {
  @get(:cpu_a) == cpu.a
    and @get(:cpu_zero) == Int(cpu.zero)
    and @get(:cpu_carry) == Int(cpu.carry)
    and @get(:cpu_halted) == Int(cpu.is_halted)
    and @get(:cpu_pc) == cpu.pc
    and cpu.x == 0
    and cpu.stall == 0
}

spec fn State.is_between_frames(self) -> Bool {
  opaque
  @game(0).is_sane()
    and @get(:buttons) < 16
    and @get(:cpu_zero) <= 1
    and @get(:cpu_carry) <= 1
    and @get(:cpu_halted) == 1
    and @get(:cpu_pc) == 19
    and @get(:video_line) == lines_per_frame - 1
}

spec fn State.is_just_on(self) -> Bool {
  @game(0) == new_game()
    and @has_cpu(halted(new_game(), 0xc0, true, false).cpu)
    and @get(:video_line) == lines_per_frame - 1
    and @get(:timer_count) == 0
    and @spare_bits() == (0, 0)
}

// These cells are no part of the game's steps.
spec fn State.keeps_the_rest(self, before: State) -> Bool {
  @get(:timer_count) == before.get(:timer_count)
    and @get(:cpu_halted) == before.get(:cpu_halted)
    and @get(:cpu_pc) == before.get(:cpu_pc)
    and @get(:video_line) == before.get(:video_line)
    and @spare_bits() == before.spare_bits()
}

spec fn State.has_ended_in(self, world: World, timing: Timing) -> Bool {
  @game(lines_per_frame) == world.game.at_the_end(timing)
    and @get(:cpu_a) == world.cpu.a
    and @get(:cpu_zero) == Int(world.cpu.zero)
    and @get(:cpu_carry) == Int(world.cpu.carry)
}

spec fn Game.is_on_screen(self) -> Bool {
  @paddle_shown_x <= rightmost_paddle
    and every star in 0..3 { @star(star).shown_x < 64 and @star(star).shown_y < missed_y }
}

// The progress and the sound are fit for the next star, once so many have had their turn.
spec fn State.can_land(self, timing: Timing, progress: Progress, turns: Int) -> Bool {
  0 <= turns <= 3
    and @is_in_tune(timing)
    and @get(:cpu_carry) <= 1
    and 0 <= progress.cycle <= 32 + 64 * turns
    and 0 <= progress.sound_lines <= (progress.cycle + turns * falling_cycles) / cycles_per_line + 1
}

// The machine once the processor has halted in the next frame.
spec fn State.next_world(self, timing: Timing, buttons: Buttons) -> World {
  if not @is_on() { return halted(new_game(), 0xc0, true, false) }
  @game(0).after_play(timing, @get(:timer_count), @sees(timing, buttons))
}

spec fn State.is_translated_from(self, before: State, timing: Timing, buttons: Buttons) -> Bool {
  opaque
  world = before.next_world(timing, buttons)
  @is_playing(timing)
    and @has_ended_in(world, timing)
    and @has_cpu(world.cpu)
    and @get(:buttons) == buttons
    and @timer() == timer_model(before.get(:timer_count), timing, 1)
    and @spare_bits() == before.spare_bits()
}

spec fn Game.has_no_hits(self) -> Bool { @first.hit == 0 and @second.hit == 0 and @third.hit == 0 }

spec fn Star.tested(self, paddle_x: Int) -> Star {
  Star { ..self, hit: Int(touches(@shown_x, @shown_y, paddle_x)) }
}

// The sound has played the rest of the frame, and the video has drawn the paddle.
spec fn Game.at_the_end(self, timing: Timing) -> Game {
  Game {
    ..@caught_up(timing, lines_per_frame),
    first: @first.tested(@paddle_shown_x),
    second: @second.tested(@paddle_shown_x),
    third: @third.tested(@paddle_shown_x),
  }
}

// The translation doesn't clear a star's hit, since it works them all out again at the end.
spec fn Game.with_hits_of(self, other: Game) -> Game {
  Game {
    ..self,
    first: Star { ..@first, hit: other.first.hit },
    second: Star { ..@second, hit: other.second.hit },
    third: Star { ..@third, hit: other.third.hit },
  }
}

spec fn Sound.note(self, timing: Timing) -> Note {
  Note { pitch: @pitch, phase: @phase, lines: @volume * timing.get(:sound_fade_lines) - @fade }
}

spec fn Sound.is_in_tune(self, timing: Timing) -> Bool {
  @is_in_range()
    and @volume <= 15
    and @fade < timing.get(:sound_fade_lines)
    and (@volume > 0 or @fade == 0)
}

// This is the sound that the translation works out for some lines at once.
spec fn Sound.has_played(self, before: Sound, timing: Timing, start: Int, end: Int) -> Bool {
  note = before.note(timing)
  @is_in_tune(timing)
    and @note(timing) == note.after(end - start)
    and @shake == note.sample_in(:shake_sample, timing, start, end, before.shake)
    and @meter == note.sample_in(:meter_sample, timing, start, end, before.meter)
}

proof fn note_tells_the_volume(sound: Sound, timing: Timing) {
  require sound.is_in_tune(timing)

  spec lines = sound.note(timing).lines
  claim lines >= 0 and (lines == 0) == (sound.volume == 0)
  claim sound.volume == lines.ceil_div(timing.get(:sound_fade_lines))
}

proof fn plays_a_line(sound: Sound, timing: Timing, line: Int) {
  require sound.is_in_tune(timing), 0 <= line < lines_per_frame
  claim sound.ticked(timing, line).has_played(sound, timing, line, line + 1)

  note_tells_the_volume(sound, timing)
}

proof fn plays_each_line(sound: Sound, timing: Timing, start: Int, end: Int) {
  require sound.is_in_tune(timing), 0 <= start <= end <= lines_per_frame
  claim sound.played(timing, start, end).has_played(sound, timing, start, end)
  decreases end - start

  if end > start {
    plays_each_line(sound, timing, start, end - 1)
    plays_a_line(sound.played(timing, start, end - 1), timing, end - 1)
  }
}

proof fn one_sound_has_played(
  a: Sound,
  b: Sound,
  before: Sound,
  timing: Timing,
  start: Int,
  end: Int,
) {
  require a.has_played(before, timing, start, end), b.has_played(before, timing, start, end)
  claim a == b
}

proof fn silence_plays_nothing(sound: Sound, timing: Timing, start: Int, end: Int) {
  require sound.volume == 0, sound.shake == 0, sound.meter == 0
  claim sound.played(timing, start, end) == sound
  decreases end - start

  if end > start { silence_plays_nothing(sound, timing, start, end - 1) }
}

proof fn steers_by_the_steps(x: Int, held: Buttons) {
  require 0 <= x <= rightmost_paddle

  spec steered = steering[64 * Int(held) + x]
  claim steered.paddle_x == steered_x(x, held) and steered.speed == speed_for(held)
  claim steered.cycles == steering_cycles(x, held)

  prove steered == steer_slowly(x, held)
}

spec fn Point.after_turns(self, timing: Timing, timer: Int, turns: Int) -> Point {
  if turns <= 0 {
    self
  } else {
    @after_turns(timing, timer, turns - 1).moved(timing, timer, 3 - turns)
  }
}

spec fn Game.lands(self, star: Int) -> Bool {
  @star(star).hit != 0 or @star(star).y + @clock % 2 >= missed_y
}

spec fn are_yet_to_land(landed: Int, start: Game, turns: Int) -> Bool {
  landed >= 0 and every star in 0..3 {
    byte_of(landed, star) == Int(star < 3 - turns and start.lands(star))
  }
}

// The stars that haven't had their turn have fallen already.
spec fn Game.ahead(self, turns: Int) -> Game {
  fall = @clock % 2
  Game {
    ..self,
    first: Star { ..@first, y: @first.y + if turns < 3 { fall } else { 0 } },
    second: Star { ..@second, y: @second.y + if turns < 2 { fall } else { 0 } },
    third: Star { ..@third, y: @third.y + if turns < 1 { fall } else { 0 } },
  }
}

// The translation is here when the game has given so many stars their turn.
spec fn Point.is_pending(self, start: Point, timing: Timing, timer: Int, turns: Int) -> Bool {
  opaque
  now = start.after_turns(timing, timer, turns)
  @game == now.game.ahead(turns).with_hits_of(start.game)
    and @cycle + turns * falling_cycles == now.cycle
    and @carry == (turns < 3 or now.carry)
}

// One pass of the translation's loop.
spec fn Point.after_landing(self, timing: Timing, timer: Int, star: Int) -> Point {
  landed = Point { ..self, cycle: @cycle + (2 - star) * falling_cycles }.landed(
    timing,
    timer,
    star,
    @game.star(star).hit != 0,
  )
  Point {
    game: landed.game,
    cycle: landed.cycle - (3 - star) * falling_cycles,
    carry: star != 0 or landed.carry,
  }
}

proof fn turns_leave_the_rest(start: Point, timing: Timing, timer: Int, turns: Int) {
  spec now = start.after_turns(timing, timer, turns).game

  require 0 <= turns <= 3

  claim now.clock == start.game.clock and now.paddle_x == start.game.paddle_x
  claim every star in 0..3 {
    if star < 3 - turns { now.star(star) == start.game.star(star) } else { now.star(star).hit == 0 }
  }

  if turns > 0 { turns_leave_the_rest(start, timing, timer, turns - 1) }
}

proof fn begins_pending(
  fell: State,
  before: State,
  progress: Progress,
  timing: Timing,
  landed: Int,
) {
  spec start = Point { ..before.point(progress), carry: true }
  spec heights = before.get(:stars_y) + before.get(:clock) % 2 * each_star

  require start.game.is_sane(),
    fell.keeps_all_but(before, [:stars_y, :cpu_carry]),
    fell.get(:cpu_carry) == 1
  require fell.get(:stars_y) == heights % (1 << 24),
    landed == fell.get(:stars_hit) | stars_from(fell.get(:stars_y), missed_y)

  claim fell.point(progress).is_pending(start, timing, before.get(:timer_count), 0)
  claim are_yet_to_land(landed, start.game, 0)

  unfold before.named()
  unfold fell.named()
  rows_add_to_each_star(before.get(:stars_y), before.get(:clock) % 2)
  prove fell.get(:stars_y) == heights
  joins_each_star(before.get(:stars_hit), stars_from(heights, missed_y))
  unfold fell.point(progress).is_pending(start, timing, before.get(:timer_count), 0)
}

proof fn takes_the_highest_star(landed: Int, start: Game, turns: Int) {
  require are_yet_to_land(landed, start, turns), landed != 0

  spec star = landed.bit_width() / 8
  claim 0 <= star < 3 and star < 3 - turns and start.lands(star)
  claim every other in star + 1..min(3 - turns, 3) { not start.lands(other) }
  claim are_yet_to_land(landed ^ (1 << (8 * star)), start, 3 - star)

  clears_the_highest_bit(landed)
}

proof fn clears_the_highest_bit(landed: Int) {
  require are_below(landed, 2), landed != 0

  spec star = landed.bit_width() / 8
  spec rest = landed ^ (1 << (8 * star))
  claim 0 <= star < 3 and byte_of(landed, star) == 1 and rest >= 0
  claim every other in 0..3 {
    byte_of(rest, other) == (if other < star { byte_of(landed, other) } else { 0 })
      and (other <= star or byte_of(landed, other) == 0)
  }
}

proof fn ends_pending(point: Point, start: Point, timing: Timing, timer: Int) {
  spec end = start.after_stars(timing, timer)

  require point.is_pending(start, timing, timer, 3)

  claim point == Point {
    ..end,
    game: end.game.with_hits_of(start.game),
    cycle: end.cycle - 3 * falling_cycles,
  }
}

proof fn joins_each_star(ours: Int, theirs: Int) {
  require are_below(ours, 2), are_below(theirs, 2)
  claim every star in 0..3 {
    byte_of(ours | theirs, star) == max(byte_of(ours, star), byte_of(theirs, star))
  }
}

proof fn skips_falling_stars(
  point: Point,
  start: Point,
  timing: Timing,
  timer: Int,
  turns: Int,
  end: Int,
) {
  require point.is_pending(start, timing, timer, turns), 0 <= turns <= end <= 3
  require every star in 3 - end..3 - turns { not start.game.lands(star) }
  claim point.is_pending(start, timing, timer, end)
  decreases end - turns

  if end > turns {
    skips_falling_stars(point, start, timing, timer, turns, end - 1)
    turns_leave_the_rest(start, timing, timer, end - 1)
  }
}

proof fn lands_in_turn(point: Point, start: Point, timing: Timing, timer: Int, star: Int) {
  require 0 <= star < 3, point.is_pending(start, timing, timer, 2 - star), start.game.lands(star)
  claim point.after_landing(timing, timer, star).is_pending(start, timing, timer, 3 - star)

  turns_leave_the_rest(start, timing, timer, 2 - star)
  unfold start.after_turns(timing, timer, 2 - star).moved(timing, timer, star)
}

proof fn ends_sane(now: Game, timing: Timing, timer: Int, seen: Int) {
  spec ended = now.after_play(timing, timer, seen).game

  require now.is_sane(), is_byte(timer)

  claim ended.is_sane() and ended.has_no_hits() and ended.bar == bar_of(ended.streak)
  claim ended.paddle_x == steered_x(now.paddle_x, seen)

  prove now.before_stars(timing, seen).game.is_sane()
  turns_leave_the_rest(now.before_stars(timing, seen), timing, timer, 3)
}

proof fn ends_in_its_world(
  after: State,
  ended: State,
  before: State,
  timing: Timing,
  buttons: Buttons,
) {
  spec world = before.next_world(timing, buttons)

  require before.is_playable(timing),
    after.keeps_all_but(ended, [:buttons, :timer_count, :timer_overflowed])
  require after.get(:buttons) == buttons,
    after.timer() == timer_model(ended.get(:timer_count), timing, 1)
  require if before.is_on() {
    ended.keeps_the_rest(before) and ended.is_in_tune(timing) and ended.has_ended_in(world, timing)
  } else {
    ended.is_just_on()
  }

  claim after.is_translated_from(before, timing, buttons)

  prove after.named() == ended.named()

  if before.is_on() {
    ends_sane(before.game(0), timing, before.get(:timer_count), before.sees(timing, buttons))
  } else {
    silence_plays_nothing(new_game().sound, timing, 0, lines_per_frame)
  }

  prove after.has_ended_in(world, timing) and after.has_cpu(world.cpu)
  prove after.game(0).is_sane() and after.game(0).bar == bar_of(after.game(0).streak)
  prove after.is_between_frames()
}

// The steps of a frame in which no star lands.
proof fn steps_quietly(now: Game, timing: Timing, timer: Int, seen: Int) {
  spec fallen = Game { ..now.before_stars(timing, seen).game.ahead(0), bar: bar_of(now.streak) }
  spec world = now.after_play(timing, timer, seen)

  require now.is_sane(), now.streak <= longest_quiet_streak, 0 <= seen < 16
  require every star in 0..3 { not now.steered(seen).lands(star) }

  claim world
    == halted(fallen.drawn(timing, 0), fallen.paddle_x, fallen.paddle_x == 0, now.streak == 0)

  spec began = now.before_stars(timing, seen)
  spec point = Point { ..began, game: began.game.ahead(0) }

  skips_falling_stars(point, began, timing, timer, 0, 3)
  ends_pending(point, began, timing, timer)
  prove began.after_stars(timing, timer)
    == Point { ..point, cycle: began.cycle + 3 * falling_cycles }
}

proof fn bytes_make_stars(ours: Int, theirs: Int) {
  require ours >= 0,
    theirs >= 0,
    every star in 0..3 { byte_of(ours, star) == byte_of(theirs, star) }
  claim ours == theirs
}

proof fn translated_is_quiet(after: State, before: State, timing: Timing, buttons: Buttons) {
  spec seen = before.sees(timing, buttons)

  require after.is_translated_from(before, timing, buttons), before.is_quiet(timing, seen)

  claim after.follows_quietly(before, timing, 1, seen)

  spec now = before.game(0)
  spec world = before.next_world(timing, buttons)
  spec x = steered_x(now.paddle_x, seen)
  unfold after.is_translated_from(before, timing, buttons)
  unfold before.is_between_frames()
  steers_by_the_steps(before.get(:paddle_x), seen)
  rows_add_to_each_star(before.get(:stars_y), before.rows_fallen(1))
  prove every star in 0..3 { not now.steered(seen).lands(star) } by { unfold before.named() }
  steps_quietly(now, timing, before.get(:timer_count), seen)
  if before.is_silent() {
    silence_plays_nothing(now.sound, timing, 0, 1)
    silence_plays_nothing(now.sound, timing, 1, lines_per_frame)
    silence_plays_nothing(now.sound, timing, 0, lines_per_frame)
  }

  spec fallen = now.steered(seen).ahead(0).drawn(timing, 0)
  prove now.bar == bar_of(now.streak) by { unfold before.named() }
  prove after.game(lines_per_frame) == fallen.at_the_end(timing)
  plays_each_line(now.sound, timing, 0, lines_per_frame)
  prove after.has_faded(before, timing, 1) by {
    lines_tell_the_volume(before, timing)
    prove before.note(timing).after(0) == before.note(timing)
  }

  unfold before.named()
  unfold after.named()
  bytes_make_stars(after.get(:stars_x), before.get(:stars_x))
  bytes_make_stars(after.get(:stars_shown_x), before.get(:stars_x))
  bytes_make_stars(after.get(:stars_y), before.heights_after(1))
  bytes_make_stars(after.get(:stars_shown_y), before.heights_after(1))
  bytes_make_stars(after.get(:stars_hit), 0)
  bytes_make_stars(after.get(:shapes) / 256, before.get(:shapes) / 256)
  prove after.get(:video_line) == before.get(:video_line) by { unfold after.is_between_frames() }
  prove after.get(:shapes) == before.get(:shapes) and after.get(:score) == before.get(:score)
  prove every cell: Cell {
    quiet_cells().has(cell) or after.get(cell) == before.get(cell)
  } by {
    cases cell
  }
}

proof fn translated_is_next(after: State, before: State, timing: Timing, buttons: Buttons) {
  require after.is_translated_from(before, timing, buttons), before.is_playable(timing)
  claim after.is_next(before, timing, buttons)

  spec seen = before.sees(timing, buttons)
  if before.is_on() {
    unfold before.is_between_frames()
    steers_by_the_steps(before.get(:paddle_x), seen)
    ends_sane(before.game(0), timing, before.get(:timer_count), seen)
  }

  if before.is_quiet(timing, seen) { translated_is_quiet(after, before, timing, buttons) }
}
