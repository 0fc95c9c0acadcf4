// Calls the C library. glibc.c answers the port.

pub port Glibc {
  // Returns a negative number if `left` sorts first, a positive one if `right` does, and else 0.
  strverscmp(left: Str, right: Str) readonly -> Int
    require not left.has(0) and not right.has(0)  // A C string would stop there.
}
