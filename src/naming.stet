// Gives scripts names that every method sorts in the same order.
import ./sorting { Method, digits }

const least_width = 3
const separators = ascii_set("_- ")

// Returns a new name for each of these, in order. The numbers all have one width, which is what
// makes the methods agree.
pub fn renumber(names: [Text]) -> List<Text> {
  claim result.size == names.size

  width = max("{names.size}".size, least_width)
  var renumbered = List<Text>()
  for at, name in names { renumbered.push((at + 1).zero_pad(width) + ending(name)) }

  // What strverscmp does is up to the C library, so it's asked every time.
  if not is_unambiguous(renumbered) { panic("the methods disagree about the new names") }
  renumbered
}

fn is_unambiguous(names: [Text]) -> Bool {
  for at in 1..names.size {
    if not Method.all.all(method => method.precedes(names[at - 1], names[at])) { return false }
  }

  true
}

// What follows the new number. It never begins with a digit, which would become part of the number.
fn ending(name: Str) -> Text {
  label = without_number(name)
  if label.is_empty() or label.starts_with(".") { label } else { "_{label}" }
}

// Removes a number such as 02 or 2b from the start, but not the 2 of 2fa.
fn without_number(name: Str) -> Str {
  var end = name.skip(0, digits)
  if end == 0 { return name[name.skip(0, separators)..] }
  if name.get(end) is some(letter) and letter.is_letter() { end += 1 }

  after = name.skip(end, separators)
  if after > end or name.get(end) is none | some('.') { name[after..] } else { name }
}
