// Orders of a caller's own, which several tests use.

pub fn before_in_any_case(a: Text, b: Text) -> Bool { a.lower_ascii() < b.lower_ascii() }

pub fn later(a: Int, b: Int) -> Bool { a > b }
