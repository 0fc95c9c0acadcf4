// Gives scripts names that every method sorts in the same order.
import big
import system
import ./numerals
import ./sorting { Method, digits }

const least_width = 3
const separators = ascii_set("_- ")

// These begin with rising numbers of one width. So every method puts them in this order, even
// strverscmp, as `Method.precedes` claims.
pub spec fn have_rising_numbers(names: [Text]) -> Bool {
  every later in 0..names.size {
    every earlier in 0..later { sorting.is_numbered_before(names[earlier], names[later]) }
  }
}

// Plain numbers and bytes both put each of these before all the later ones. That's all that can be
// proved of kept names, whose numbers may have any width.
pub spec fn are_sorted_by_numbers_and_bytes(names: [List<u8>]) -> Bool {
  every later in 0..names.size {
    every earlier in 0..later {
      names[earlier] < names[later] and sorting.is_before_by_numbers(names[earlier], names[later])
    }
  }
}

// The methods go by the bytes that are on the disk, which differ for a name that isn't UTF-8.
pub fn on_disk(names: [Text]) -> List<List<u8>> { names.map(name => system.raw_name_bytes(name)) }

// Returns a new name for each of these, in order. The numbers all have one width, which is what
// makes the methods agree.
pub fn renumber(names: [Text]) -> List<Text> {
  claim result.size == names.size and have_rising_numbers(result)
  claim every at, name in result { sorting.is_numbered(name, at + 1, width_for(names.size)) }

  // The check below never fails, unless strverscmp breaks what glibc.stet assumes of it.
  claim every is_unambiguous(_) returned agree { agree }

  width = width_for(names.size)
  prove every at in 0..names.size { decimal(at + 1).size <= width } by {
    numerals.more_has_no_fewer_digits(at + 1, names.size)
  }

  renumbered = numbered_after(big.Nat.from_u64(0), names, width)

  // What strverscmp does is up to the C library, so it's asked every time. Only the numbers
  // matter here, and they're the same on the disk.
  name_bytes = renumbered.map(name => copy name.bytes)
  if not is_unambiguous(name_bytes) { panic("the methods disagree about the new names") }
  renumbered
}

// The name's number is `steps` above the one that begins `last`, and has at least as many digits.
spec fn is_numbered_on(name: [u8], last: [u8], steps: Int) -> Bool {
  width = last.skip(0, digits)
  width > 0 and is_padded(name, numerals.value(last[..width]) + steps, width)
}

// Returns the kept names, and then a new one for each of the others, numbered on from the last kept
// one. Returns none if that has no number in front, or if some method wouldn't keep this order, as
// when 10 follows 9.
pub fn number_on(kept: [Text], others: [Text]) -> List<Text>? {
  claim if result is some(names) {
    names.size == kept.size + others.size
      and names[..kept.size] == kept
      and are_sorted_by_numbers_and_bytes(on_disk(names))
  }

  claim if result is some(names) {
    kept.last() is some(last)
      and every at in 0..others.size { is_numbered_on(names[kept.size + at], last, at + 1) }
  }

  last = try kept.last()
  width = last.skip(0, digits)
  number = try big.Nat.parse_decimal(last[..width], max_digits: width)
  names = kept + numbered_after(number, others, width)
  if is_unambiguous(on_disk(names)) { names } else { none }
}

fn width_for(count: Size) -> Int { max("{count}".size, least_width) }

// Numbers the names on by ones. `last` may have any size, since a kept name's number may.
fn numbered_after(last: big.Nat, names: [Text], width: Int) -> List<Text> {
  claim result.size == names.size
  claim every at, name in result { is_padded(name, last.value() + at + 1, width) }

  var number = copy last, renumbered = List<Text>()
  for at, name in names {
    invariant number.value() == last.value() + at and renumbered.size == at

    number = number.add(big.Nat.from_u64(1))
    renumbered.push(numbered(name, number, width))
  }

  renumbered
}

// The name begins with this number, and zeros pad it to at least `width` digits.
spec fn is_padded(name: [u8], number: Int, width: Int) -> Bool {
  sorting.is_numbered(name, number, max(width, decimal(number).size))
}

fn numbered(name: Str, number: big.Nat, width: Int) -> Text {
  claim is_padded(result, number.value(), width)

  proof numerals.padding_keeps_the_value(number.value(), max(width, decimal(number.value()).size))
  numeral = number.decimal()
  "0".repeat(max(width - numeral.size, 0)) + numeral + ending(name)
}

// Whether every method puts each name before the next.
fn is_unambiguous(names: [List<u8>]) -> Bool {
  claim if every at in 1..names.size { sorting.is_numbered_before(names[at - 1], names[at]) } {
    result
  }

  claim if result { are_sorted_by_numbers_and_bytes(names) }

  for at in 1..names.size {
    if not all_put_first(names[at - 1], names[at]) { return false }
  }

  true
}

fn all_put_first(earlier: [u8], later: [u8]) -> Bool {
  claim if sorting.is_numbered_before(earlier, later) { result }
  claim if result {
    earlier < later and sorting.is_before_by_numbers(earlier, later)
  }

  Method.all.all(method => method.precedes(earlier, later))
}

// What follows the new number. It never begins with a digit, which would become part of the number.
fn ending(name: Str) -> Text {
  claim result.is_empty() or not digits.has(result[0])

  label = without_number(name)
  if label.is_empty() or label.starts_with(".") { label } else { "_{label}" }
}

// Removes a number such as 02 or 2b from the start, but not the 2 of 2fa.
fn without_number(name: Str) -> Str {
  var end = name.skip(0, digits)
  if end == 0 { return name[name.skip(0, separators)..] }
  if name.get(end) is some(letter) and letter.is_letter() { end += 1 }

  after = name.skip(end, separators)
  if after > end or name.get(end) is none | some('.') { name[after..] } else { name }
}
