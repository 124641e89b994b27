# Every setting has its standard value.
