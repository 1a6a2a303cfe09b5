// Draws random prose for the generated tests.
import random
import ./typesetter { Pages, Type }

// Longer words stretch a justified line more, and leave a ragged one shorter. None of these is
// wider than 2.5 times the size of the type.
pub const short_words = "a of to or the you may any work with terms based notice"

// None is wider than 3.2 times that size.
pub const medium_words = short_words + " license version"

// None is wider than five times that size, so in a column of 16 no space is over three.
pub const long_words = medium_words
  + " modified software copyright statement derivative collective authorizes distribution"

pub fn draw(edit rng: random.Rng, vocabulary: Str, count: Int) -> Text {
  choices = vocabulary.words().list()
  List.filled_by(count, _ => choices[rng.below(choices.size)]).join(" ")
}

pub data Prose { vocabulary: Str, width: Int, is_justified: Bool }

// Adds `count` full lines, 12 apart.
pub fn Prose.fill(self, edit pages: Pages, edit rng: random.Rng, left: F64, top: F64, count: Int) {
  text = draw(edit rng, @vocabulary, @width * (count + 1) / 8)
  start = pages.words.size
  style = Type { is_justified: @is_justified, is_proportional: true }
  _ = pages.put_wrapped(left, top, F64(@width), text, style)
  pages.words.retain(word => word.id < start or word.rect.top < top + F64(12 * count - 1))
}
