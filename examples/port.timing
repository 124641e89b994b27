# A port of the console, with two small differences.
timer_reload_cycles = 5
sound_delay_lines = 3
