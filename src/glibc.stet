// Calls the C library. glibc.c answers the port.

const digits = ascii_set("0123456789")

pub port Glibc {
  // Returns a negative number if `left` sorts first, a positive one if `right` does, and else 0.
  strverscmp(left: [u8], right: [u8]) readonly -> Int
    require not left.has(0) and not right.has(0)  // A C string would stop there.
    // This is all that the proofs assume of it, and each answer is checked against it.
    guarded claim if begins_lower(left, right) { result < 0 }
    guarded claim if begins_lower(right, left) { result > 0 }
}

// Whether both names begin with the same number of digits, and those of `left` are lower.
pub fn begins_lower(left: [u8], right: [u8]) -> Bool {
  width = left.skip(0, digits)
  right.skip(0, digits) == width and left[..width] < right[..width]
}
