// These tests call the real strverscmp.
import system
import ./reading
import ./resolution

// Sorts the names from back to front, and expects them to return to this order.
fn expect_order(method: Method, order: Str) {
  found = resolution.resolve(order.words().map(name => reading.parse(name, "")))
  expect scripts.names_of(method.sorted(found.reversed())).join(" ") == order
}

test "1, 02, 2b and 10 sort in three different ways" {
  expect_order(:numbers, "1 02 2b 10")
  expect_order(:versions, "02 1 2b 10")
  expect_order(:bytes, "02 1 10 2b")
}

test "strverscmp treats leading zeros as its manual says" {
  expect_order(:versions, "000 00 01 010 09 0 1 9 10")
}

test "plain numbers ignore leading zeros, and bytes settle a tie" {
  expect_order(:numbers, "0 00 000 01 1 09 9 010 10")
}

test "the number is the first one in the name, and names without one come last" {
  expect_order(:numbers, "V1_9 2_a V3_0 step10 a b")
}

test "a number may be too large for any integer" {
  expect_order(:numbers, "9 99999999999999999999999 100000000000000000000000")
}

test "plain numbers compare as their values do" (left: u32, right: u32, width: u8) {
  if left == right { return }
  expect Method.numbers.precedes(Int(left).zero_pad(width), "{right}_x") == (left < right)
}

// The proof about the new names assumes this of glibc, whose rules turn on zeros and other digits.
test "strverscmp sorts numbers of one width by their values, whatever follows them" {
  (low_ending, high_ending) = each(("", ""), ("_9", ".sql"), (".sql", "_0"), ("_é", ""))
  numbers = [0, 1, 2, 9, 10, 11, 19, 20, 90, 99, 100, 101, 109, 110, 900, 999, 1000, 1001, 9999]
  for at, high in numbers {
    for width in "{high}".size..=5 {
      for low in numbers[..at] {
        (left, right) = (low.zero_pad(width) + low_ending, high.zero_pad(width) + high_ending)
        expect glibc.Glibc.strverscmp(left, right) < 0 and glibc.Glibc.strverscmp(right, left) > 0
      }
    }
  }
}

test "a name that isn't UTF-8 sorts by the bytes that are on the disk" {
  latin_1 = system.decode_file_name(concat(["1_", [0xe9]]))
  expect_order(each(Method.all), "1_é {latin_1} 1_한")
}
