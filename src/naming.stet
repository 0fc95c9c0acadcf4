// Gives scripts names that every method sorts in the same order.
import big
import system
import ./numerals
import ./sorting { Method, digits }

const least_width = 3
const separators = ascii_set("_- ")

// Every method puts these in this order, as `Method.precedes` claims.
pub spec fn sort_alike(names: [Text]) -> Bool {
  every later in 0..names.size {
    every earlier in 0..later { sorting.is_numbered_before(names[earlier], names[later]) }
  }
}

// Plain numbers and bytes both put each of these before all the later ones.
pub spec fn are_in_order(names: [List<u8>]) -> Bool {
  every later in 0..names.size {
    every earlier in 0..later {
      names[earlier] < names[later] and sorting.is_before_by_numbers(names[earlier], names[later])
    }
  }
}

// A name that isn't UTF-8 has other bytes there.
pub fn on_disk(names: [Text]) -> List<List<u8>> { names.map(name => system.raw_name_bytes(name)) }

// Returns a new name for each of these, in order. The numbers all have one width, which is what
// makes the methods agree.
pub fn renumber(names: [Text]) -> List<Text> {
  claim result.size == names.size and sort_alike(result)
  claim every at, name in result { sorting.is_numbered(name, at + 1, width_for(names.size)) }

  // The check below never fails, unless strverscmp breaks what glibc.stet assumes of it.
  claim every is_unambiguous(_) returned agree { agree }

  width = width_for(names.size)
  var renumbered = List<Text>()
  for at, name in names {
    invariant renumbered.size == at
    invariant every done, new in renumbered { sorting.is_numbered(new, done + 1, width) }

    proof numerals.more_has_no_fewer_digits(at + 1, names.size)
    renumbered.push(numbered(name, at + 1, width))
  }

  // What strverscmp does is up to the C library, so it's asked every time.
  if not is_unambiguous(renumbered) { panic("the methods disagree about the new names") }
  renumbered
}

// The name's number is `steps` above the one that begins `last`, and has at least as many digits.
spec fn is_numbered_on(name: [u8], last: [u8], steps: Int) -> Bool {
  width = last.skip(0, digits)
  number = numerals.value(last[..width]) + steps
  width > 0 and sorting.is_numbered(name, number, max(width, decimal(number).size))
}

// Returns the kept names, and then a new one for each of the others, numbered on from the last kept
// one. Returns none if that has no number in front, or if some method wouldn't keep this order, as
// when 10 follows 9.
pub fn number_on(kept: [Text], others: [Text]) -> List<Text>? {
  claim if result is some(names) {
    names.size == kept.size + others.size
      and names[..kept.size] == kept
      and are_in_order(on_disk(names))
  }

  claim if result is some(names) {
    kept.last() is some(last)
      and every at in 0..others.size { is_numbered_on(names[kept.size + at], last, at + 1) }
  }

  last = try kept.last()
  width = last.skip(0, digits)
  var number = try big.Nat.parse_decimal(last[..width], max_digits: width)
  var names = copy kept
  for at, name in others {
    invariant number.value() == numerals.value(last.bytes[..width]) + at
    invariant names.size == kept.size + at and names[..kept.size] == kept

    number = number.add(big.Nat.from_u64(1))
    names.push(numbered_at_any_size(name, number, width))
  }

  if is_unambiguous_on_disk(on_disk(names)) { names } else { none }
}

fn width_for(count: Size) -> Int { max("{count}".size, least_width) }

fn numbered(name: Str, number: Size, width: Int) -> Text {
  proved require decimal(number).size <= width
  claim sorting.is_numbered(result, number, width)

  proof numerals.padding_keeps_the_value(number, width)
  number.zero_pad(width) + ending(name)
}

fn numbered_at_any_size(name: Str, number: big.Nat, width: Int) -> Text {
  spec size = max(width, decimal(number.value()).size)
  claim sorting.is_numbered(result, number.value(), size)

  proof numerals.padding_keeps_the_value(number.value(), size)
  numeral = number.decimal()
  "0".repeat(max(width - numeral.size, 0)) + numeral + ending(name)
}

fn is_unambiguous(names: [Text]) -> Bool {
  claim if sort_alike(names) { result }

  for at in 1..names.size {
    if not all_put_first(names[at - 1], names[at]) { return false }
  }

  true
}

// A kept name may sort by more than its number, so this goes by the bytes that are on the disk.
fn is_unambiguous_on_disk(names: [List<u8>]) -> Bool {
  claim if result { are_in_order(names) }

  for at in 1..names.size {
    if not all_put_first(names[at - 1], names[at]) { return false }
  }

  true
}

fn all_put_first(earlier: [u8], later: [u8]) -> Bool {
  claim if sorting.is_numbered_before(earlier, later) { result }
  claim if result {
    earlier < later and sorting.is_before_by_numbers(earlier, later)
  }

  Method.all.all(method => method.precedes(earlier, later))
}

// What follows the new number. It never begins with a digit, which would become part of the number.
fn ending(name: Str) -> Text {
  claim result.is_empty() or not digits.has(result[0])

  label = without_number(name)
  if label.is_empty() or label.starts_with(".") { label } else { "_{label}" }
}

// Removes a number such as 02 or 2b from the start, but not the 2 of 2fa.
fn without_number(name: Str) -> Str {
  var end = name.skip(0, digits)
  if end == 0 { return name[name.skip(0, separators)..] }
  if name.get(end) is some(letter) and letter.is_letter() { end += 1 }

  after = name.skip(end, separators)
  if after > end or name.get(end) is none | some('.') { name[after..] } else { name }
}
