// Checks for the programs in this folder, which can't use `expect`. A failure ends the program, and
// says which answer was wrong.

pub data Mismatch { what: Text, found: Int, expected: Int }

pub fn expect_equal(what: Str, found: Int, expected: Int) fails Mismatch {
  if found != expected { fail Mismatch { what, found, expected } }
}

pub fn expect_records(what: Str, found: [Int], expected: [Int]) fails Mismatch {
  if found.size != expected.size { expect_equal("length of {what}", found.size, expected.size) }
  for at, record in found {
    if record != expected[at] { expect_equal("record {at} of {what}", record, expected[at]) }
  }
}

// Copies the records that a query has borrowed.
pub fn values(found: [read Int]) -> List<Int> { found.map(record => Int(record)) }
