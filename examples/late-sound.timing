# Sound is heard three lines late, which changes only cosmetic memory.
sound_delay_lines = 3
