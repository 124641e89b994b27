# The timer's new count reaches the bus one cycle late.
timer_reload_cycles = 5
