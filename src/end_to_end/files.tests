// The texts that tests of several subjects run on.

pub const lists_header = "division,date,seat,member,vote\n"
pub const rulings_header = "division,line,ruling,seat,member,reason\n"

// The history has 8 lines, and the lists have 14.
pub const example_history: Str = embed "../../example/history.csv"
pub const example_lists: Str = embed "../../example/divisions.csv"
