# Every setting is a little off.
multiply_cycles = 5
pad_line = 9
timer_reload_cycles = 5
timer_rest_lines = 1
video_lock_cycles = 9
sound_fade_lines = 63
sound_delay_lines = 3
