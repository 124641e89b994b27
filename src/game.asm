; Star Catcher, the machine's built-in game. Three stars fall, and the paddle catches them.
; Left and right move the paddle, A dashes, and B shakes the sky.
;
; Like a real game, it leans on the hardware's timing without meaning to. Each place is marked "!".
; Sprite 0 is the paddle, and sprites 1 to 3 are the stars.

var paddle_x
var speed
var star_x 4
var star_y 4
var clock
var streak
var score 2
var seed
var bar                   ; a bit for each star in the streak, for lights on the case
cosmetic meter            ; how loud the sound is, for a light on the case

power_on:
  load #5
  store timer_reload
  load #28
  store paddle_x
  load #58
  store sprite_y
  load #0xff
  store sprite_shape
  ldx #3
place_star:
  load seed
  add #17
  store seed
  store star_x,x
  store star_y,x
  load #0xc0
  store sprite_shape,x
  dex
  jnz place_star

frame:
  halt
  inc clock
  load samples+32         ; This is cosmetic, and goes nowhere that matters.
  store meter

steer:
  load #1
  store speed
  load buttons            ; ! The pad may not have been read yet.
  and #4
  jz go_left
  inc speed
go_left:
  load buttons
  and #1
  jz go_right
  load paddle_x
  sub speed
  jc go_right
  store paddle_x
go_right:
  load buttons
  and #2
  jz shake
  load paddle_x
  add speed
  cmp #57
  jnc shake
  store paddle_x

shake:
  load buttons
  and #8
  jz stars
  load samples+8          ; ! Cosmetic noise moves a star.
  add star_x+1
  and #63
  store star_x+1

stars:
  ldx #3
move_star:
  load sprite_hit,x
  jnz caught
  load clock
  and #1
  add star_y,x
  store star_y,x
  cmp #60
  jc next_star
missed:
  load #0
  store streak
  jump new_star
caught:
  load #0
  store sprite_hit,x
  inc streak
  load streak
  mul #5                  ; ! All that follows comes sooner or later.
  add score
  store score
  jnc chime
  inc score+1
chime:
  load streak
  add #20
  store sound_pitch
  load #15
  store sound_volume
new_star:
  load timer_count        ; ! Once in a long while, the timer is reloading.
  xor seed
  add #77
  store seed
  and #63
  store star_x,x
  load seed
  and #7
  store star_y,x
next_star:
  dex
  jnz move_star

  load #0
  ldx streak
  jz show_bar
grow_bar:
  store bar
  add bar
  or #1
  dex
  jnz grow_bar
show_bar:
  store bar

  ldx #3
draw:                     ; ! After a long streak, the video may already have begun.
  load star_x,x
  store sprite_x,x
  load star_y,x
  store sprite_y,x
  dex
  jnz draw
  load paddle_x
  store sprite_x
  jump frame
