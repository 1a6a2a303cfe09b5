// Finds the numbers in a text, arabic or roman.
import unicode

// The number is written in the bytes from `start` up to `end`.
pub data Numeral { start: Size, end: Size, value: Size, is_roman: Bool }

// From left to right.
pub fn find(text: Str) -> List<Numeral> {
  var found = List<Numeral>(), start = 0
  while text[start..].chars.first() is some(first) {
    (run, _) = unicode.split_prefix_where(text[start..], char => kind_of(char) == kind_of(first))
    end = start + run.size
    value = match kind_of(first) {
      :digit => if run.parse_digits(10) is some(digits) { Size.of(digits) } else { none }
      :letter => read_roman(run)
      :other => none
    }

    if value is some(number) {
      found.push(Numeral { start, end, value: number, is_roman: not first.is_digit() })
    }

    start = end
  }

  found
}

type Kind = digit | letter | other

fn kind_of(char: Char) -> Kind {
  if char.is_digit() { :digit } else if unicode.is_letter(char) { :letter } else { :other }
}

// The ways to write 1 to 9 in each place, from the thousands down.
const roman_places: List<List<Text>> = [
  ["m", "mm", "mmm"],
  ["c", "cc", "ccc", "cd", "d", "dc", "dcc", "dccc", "cm"],
  ["x", "xx", "xxx", "xl", "l", "lx", "lxx", "lxxx", "xc"],
  ["i", "ii", "iii", "iv", "v", "vi", "vii", "viii", "ix"],
]

const small_letters = ascii_set("ivxlcdm")
const capitals = ascii_set("IVXLCDM")

// Only the usual form counts, so that words such as "did" and "Liv" aren't numbers.
pub fn read_roman(word: Str) -> Size? {
  if word.skip(0, small_letters) < word.size and word.skip(0, capitals) < word.size { return none }

  letters = word.lower_ascii()
  var rest = letters[..], value = 0
  for digits in roman_places {
    value *= 10
    if digits.find_last_where(digit => rest.starts_with(digit)) is some(index) {
      value += index + 1
      rest = rest[digits[index].size..]
    }
  }

  if rest.is_empty() { value } else { none }
}
