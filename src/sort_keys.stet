// Keys for `sort_by_int`, which sorts a long list faster than comparing floats does.

// A key that puts larger numbers first. It's for numbers that aren't negative, whose bits are in
// the same order as their values.
pub fn descending(number: F64) -> Int { -Int(number.abs().bits()) }
