// The three ways in which a tool may sort the scripts' names.
import ./glibc
import ./numerals
import ./scripts { Script }

// When several of these give a working order, the first is preferred.
pub table Method | title: Str {
  numbers        | "plain numbers"
  versions       | "strverscmp"
  bytes          | "bytes"
}

pub const digits = ascii_set("0123456789")

// The first run of digits in a name, as a number of any size.
pub spec fn number_of(name: [u8]) -> Int? {
  opaque
  start = try name.find_in(digits)
  numerals.value(name[start..name.skip(start, digits)])
}

pub spec fn is_before_by_numbers(left: [u8], right: [u8]) -> Bool {
  if number_of(left) == number_of(right) { return left < right }
  number_of(left) is some(lower) and (number_of(right) is not some(higher) or lower < higher)
}

// What strverscmp does is up to the C library, so this says nothing of its order.
pub spec fn is_sorted_by(method: Method, order: [Script]) -> Bool {
  match method {
    :numbers =>
      order.sorted((left, right) => is_before_by_numbers(left.name_bytes, right.name_bytes))
    :versions => true
    :bytes => order.sorted((left, right) => left.name_bytes < right.name_bytes)
  }
}

// Returns the first run of digits in a name, without its leading zeros. It stays as digits, since
// it may have any length.
pub fn number_in(name: [u8]) -> [u8]? {
  claim (result is none) == (number_of(name) is none)
  claim if result is some(number) {
    numerals.is_numeral(number)
      and number_of(name) == numerals.value(number)
      and (number.size == 1 or (number.size > 1 and number[0] != '0'))
  }

  start = try name.find_in(digits)
  end = name.skip(start, digits)
  first = min(name.skip(start, "0"), end - 1)
  proof numerals.leading_zeros_add_nothing(name[start..end], first - start)
  name[first..end]
}

// Names with no number come last, and bytes settle a tie.
fn number_key(name: [u8]) -> (Bool, Size, [u8], [u8]) {
  number = number_in(name) else []
  (number.is_empty(), number.size, number, name)
}

fn precedes_by_numbers(left: [u8], right: [u8]) -> Bool {
  claim result == is_before_by_numbers(left, right)

  (left_key, right_key) = (number_key(left), number_key(right))
  proof if not left_key.0 and not right_key.0 {
    numerals.shorter_sorts_first(left_key.2, right_key.2)
  }

  left_key < right_key
}

// The name begins with this number, written with exactly `width` digits.
pub spec fn is_numbered(name: [u8], number: Int, width: Int) -> Bool {
  width > 0 and name.skip(0, digits) == width and numerals.value(name[..width]) == number
}

// Both names begin with a number of one width, and the number of `left` is lower.
pub spec fn is_numbered_before(left: [u8], right: [u8]) -> Bool {
  width = left.skip(0, digits)
  width > 0
    and right.skip(0, digits) == width
    and numerals.value(left[..width]) < numerals.value(right[..width])
}

proof fn numbering_settles_order(left: [u8], right: [u8]) {
  require is_numbered_before(left, right)

  spec width = left.skip(0, digits)
  claim left[..width] < right[..width] and left < right
  claim is_before_by_numbers(left, right) and not is_before_by_numbers(right, left)

  numerals.one_width_sorts_by_value(left[..width], right[..width])
  less_before(left, right, width)
}

pub fn Method.precedes(self, left: [u8], right: [u8]) -> Bool {
  // Whatever the method, such names sort by their numbers.
  claim if is_numbered_before(left, right) { result }
  claim if is_numbered_before(right, left) { not result }
  claim if self is :numbers { result == is_before_by_numbers(left, right) }
  claim if self is :bytes { result == (left < right) }

  proof if is_numbered_before(left, right) { numbering_settles_order(left, right) }
  proof if is_numbered_before(right, left) { numbering_settles_order(right, left) }
  match self {
    :numbers => precedes_by_numbers(left, right)
    :versions => glibc.Glibc.strverscmp(left, right) < 0
    :bytes => left < right
  }
}

pub fn Method.sorted(self, found: [Script]) -> List<Script> {
  claim is_permutation(result, found)
  claim is_sorted_by(self, result)

  // A proof can't follow a comparison that may call C, so only one of these goes through
  // `precedes`.
  var sorted = copy found
  match self {
    :numbers => {
      prove is_strict_weak_order(
        found,
        (left, right) => is_before_by_numbers(left.name_bytes, right.name_bytes),
      )
      prove is_strict_weak_order(
        found,
        (left, right) => precedes_by_numbers(left.name_bytes, right.name_bytes),
      )
      sorted.sort_with((left, right) => precedes_by_numbers(left.name_bytes, right.name_bytes))
      prove sorted.sorted((left, right) => precedes_by_numbers(left.name_bytes, right.name_bytes))
    }
    :versions => sorted.sort_with((left, right) => @precedes(left.name_bytes, right.name_bytes))
    :bytes => sorted.sort_with((left, right) => left.name_bytes < right.name_bytes)
  }

  sorted
}
