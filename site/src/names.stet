// Reads the names that people type for rooms and lamps, and keeps them apart.
import unicode

// A larger number after an x is more likely part of the name, as in "Strip x100", than a count.
const max_repeats = 50

// Splits a list at its commas, and turns "Spot x3" into "Spot 1", "Spot 2" and "Spot 3".
pub fn lamp_names(text: Str) -> List<Text> {
  entries = text.split(',').list().map(entry => Text(unicode.trim(entry)))
  entries.filter(entry => not entry.is_blank()).flat_map(entry => repeated(entry))
}

fn repeated(entry: Str) -> List<Text> {
  if ends_with_size(entry) { return [entry] }
  for sign in [" x", " X", "×"] {
    (name, count) = split_count(entry, sign) else continue
    if count == 1 { return [name] }
    return List.filled_by(count, index => "{name} {index + 1}")
  }

  [entry]
}

// A size is an x between two plain numbers, with a space on both sides or on neither.
fn ends_with_size(name: Str) -> Bool {
  with_one_sign = name.replace("X", "x").replace("×", "x")
  match unicode.words(with_one_sign) {
    [.., width, "x", height] if is_plain_number(width) and is_plain_number(height) => true
    [.., last] => last.has('x') and last.split('x').list().all(part => is_plain_number(part))
    [] => false
  }
}

// "60" and "1.5" are plain numbers, and "GU10" isn't.
fn is_plain_number(word: Str) -> Bool {
  (whole, fraction) = word.cut('.')
  [whole, fraction else "0"].all(part => not part.is_empty() and part.bytes.all(c => c.is_digit()))
}

fn split_count(entry: Str, sign: Str) -> (Text, Int)? {
  parts = entry.split_text(sign).list()
  count = try parts[parts.size - 1].trim().parse_digits(10)
  name = parts[..parts.size - 1].join(sign)
  if name.is_blank() or not (1 <= count <= max_repeats) { return none }
  (name.trim(), count)
}

// Whether each of these says something, and can be told from the others.
pub fn are_own_names(names: [Text]) -> Bool {
  claim result
    == (names.all_distinct(name => unicode.name_key(name))
      and every name in names { not name.is_blank() })

  keys = names.map(name => unicode.name_key(name))
  Set.of(keys).size == keys.size and not names.any(name => name.is_blank())
}

// Two lamps with one name in one room would get each other's answers, so the later is numbered.
pub fn unused_name(wanted: Str, taken: [Text]) -> Text {
  claim every other in taken { unicode.name_key(other) != unicode.name_key(result) }

  keys = Set.of(taken.map(name => unicode.name_key(name)))
  var name = Text(unicode.trim(wanted))
  (stem, last_number) = without_number(name)
  var number = last_number
  while keys.has(unicode.name_key(name)) {
    number += 1
    name = "{stem} {number}"
  }

  name
}

// Numbers each repeat, and calls a blank name `stand_in`. A new name is never one that's later in
// the list, since answers would then be read as another lamp's.
pub fn mended_names(names: [Text], stand_in: Str) -> List<Text> {
  var mended = List<Text>(), taken = List<Text>(), seen = Set<Text>()
  taken.extend(names)
  for name in names {
    is_first = seen.add(unicode.name_key(name))
    if is_first and not name.is_blank() {
      mended.push(unicode.trim(name))
    } else {
      fresh = unused_name(if name.is_blank() { stand_in } else { name }, taken)
      taken.push(fresh)
      mended.push(fresh)
    }
  }

  mended
}

// A name with no number counts as the first, and so does one that ends with a size.
fn without_number(name: Str) -> (Text, Int) {
  if ends_with_size(name) { return (name, 1) }
  (stem, some(last_word)) = name.cut_last(' ') else return (name, 1)
  number = last_word.parse_digits(10) else return (name, 1)
  if last_word.size > 4 { (name, 1) } else { (stem, number) }
}
