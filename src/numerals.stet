// Facts about runs of decimal digits. Only proofs use them.

pub spec fn is_numeral(text: [u8]) -> Bool {
  every byte in text { '0' <= byte <= '9' }
}

pub spec fn value(numeral: [u8]) -> Int { value_of_digits(numeral, 10) }

pub proof fn one_width_sorts_by_value(a: [u8], b: [u8]) {
  require is_numeral(a), is_numeral(b), a.size == b.size
  decreases a.size
  claim a.less(b) == (value(a) < value(b))
  claim (a == b) == (value(a) == value(b))

  if a.size > 0 {
    last = a.size - 1
    one_width_sorts_by_value(a[..last], b[..last])
    if a[..last] == b[..last] { less_past(a, b, last) } else { less_before(a, b, last) }
  }
}

// Without leading zeros, numerals can be compared by their sizes and then by their bytes.
pub proof fn shorter_sorts_first(a: [u8], b: [u8]) {
  require is_numeral(a), a.size == 1 or (a.size > 1 and a[0] != '0')
  require is_numeral(b), b.size == 1 or (b.size > 1 and b[0] != '0')
  claim (value(a) < value(b)) == (a.size < b.size or (a.size == b.size and a < b))
  claim (value(a) == value(b)) == (a == b)

  if a.size == b.size { one_width_sorts_by_value(a, b) }
}

pub proof fn leading_zeros_add_nothing(numeral: [u8], count: Int) {
  require 0 <= count <= numeral.size, every at in 0..count { numeral[at] == '0' }
  decreases numeral.size
  claim value(numeral[count..]) == value(numeral)

  if numeral.size > 0 {
    last = numeral.size - 1
    leading_zeros_add_nothing(numeral[..last], min(count, last))
  }
}

pub proof fn more_has_no_fewer_digits(low: Int, high: Int) {
  require 0 <= low <= high
  decreases high
  claim decimal(low).size <= decimal(high).size

  if low >= 10 { more_has_no_fewer_digits(low / 10, high / 10) }
}

pub proof fn padding_keeps_the_value(number: Int, width: Int) {
  require number >= 0, decimal(number).size <= width

  spec padded = zero_padded(number, width)
  claim is_numeral(padded) and padded.size == width and value(padded) == number
}
