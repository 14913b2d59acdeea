// Putting a value in a private row, and taking it out with no test of who is asking.
import server/private_rows { Private }

// This is for the rules and for claims. A query that called it would break the claim in main.stet.
pub fn inside<T: Copy + Owned>(stored: Private<T>) -> T {
  stored.read(private_rows.read_as(stored.owner)) else panic("a row's owner can read it")
}

// Makes a private row. The claim tells the rules' proofs what it holds.
pub fn seal<T: Copy + Owned>(owner: Str, value: T) -> Private<T> {
  claim result.owner == owner and identical(inside(result), value)

  Private(owner, value)
}
