"""What a terminal sends for each key that the scripts press."""
ENTER = "\r"
TAB = "\t"
BACK_TAB = "\x1b[Z"
ESCAPE = "\x1b"
UP = "\x1b[A"
PAGE_UP = "\x1b[5~"

DELETE_ITEM = "\x04"  # Ctrl-D
TO_FINISH = "\x06"  # Ctrl-F
REDRAW = "\x0c"  # Ctrl-L
REFUSE = "\x12"  # Ctrl-R
ERASE_LINE = "\x15"  # Ctrl-U
