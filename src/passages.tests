// Short paragraphs for the tests. A slash ends a line.
import ./typesetter { Pages }

pub const rivers = "Rivers wander, and the driver of / that change is the bend.¹ Sand is / "
  + "left on each bank by the flood."

pub const plain = rivers.replace("¹", "")

pub const deltas = "Deltas grow where the water is / slow and the load is more than / "
  + "it can carry out to the open sea."

pub const lakes = "Lakes fill with mud in time, and / marsh plants take root in it until / "
  + "no open water is left to be seen."

pub const glaciers = "Glaciers carve a wider valley and / leave a wall of stones where they / "
  + "stop and melt in the summer sun."

// Two pages, with a footnote that runs on from the first to the second.
pub fn note_over_page() -> Pages {
  var pages = Pages {}
  pages.put_fixed_lines(rivers)
  pages.put_note("1 See the river atlas")
  pages.page = 2
  pages.put_fixed_lines(deltas)
  pages.put_note("of Europe.")
  pages
}

// The words of these texts, one after another.
pub fn run_on(texts: [Str]) -> Text { texts.join(" ").replace(" / ", " ") }
