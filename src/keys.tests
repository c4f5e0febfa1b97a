// What a terminal sends for each key that the tests press. test/keys.py has those for the scripts.
pub const enter = "\r"
pub const tab = "\t"
pub const back_tab = "\x1b[Z"
pub const backspace = "\x7f"
pub const escape = "\x1b"
pub const up = "\x1b[A"
pub const down = "\x1b[B"
pub const left_arrow = "\x1b[D"
pub const page_up = "\x1b[5~"
pub const page_down = "\x1b[6~"

// This goes before the key that Alt is held for.
pub const alt = "\x1b"

pub const line_start = "\x01"    // Ctrl-A
pub const interrupt = "\x03"     // Ctrl-C
pub const delete_item = "\x04"   // Ctrl-D
pub const line_end = "\x05"      // Ctrl-E
pub const to_finish = "\x06"     // Ctrl-F
pub const to_first_gap = "\x07"  // Ctrl-G
pub const read_on = "\x0e"       // Ctrl-N
pub const read_back = "\x10"     // Ctrl-P
pub const refuse = "\x12"        // Ctrl-R
pub const clear = "\x18"         // Ctrl-X

// These end by answering the confirmation.
pub const finish_anyway = "{to_finish}{enter}y"
pub const delete_first_item = "{tab}{delete_item}y"
