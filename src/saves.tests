import ./layout
import ./lens { Window }
import ./passages
import ./reader { Command }
import ./river_studies
import ./typesetter { Pages }
import ./words

// Most words take several screens here, so the student is often partway through one.
const window = Window { columns: 32, rows: 10 }

fn reading() -> Document { layout.analyze(words.parse(river_studies.file())) }

fn after(commands: [Command]) -> App {
  var app = App { reader: Reader(reading()) }
  for command in commands {
    app.reader.apply(command, window) catch _ {}
  }

  app
}

test "a reading reopens just where it was left" (commands: List<Command>, wants_map: Bool) {
  left = App { ..after(commands), wants_map }
  reopened = open(reading(), decode(Save.of(left).encode("name"), "name"))
  expect reopened.reader.bookmark() == left.reader.bookmark()
  expect reopened.reader.screen(window) == left.reader.screen(window)
  expect reopened.reader.chosen_zoom == left.reader.chosen_zoom and reopened.wants_map == wants_map
}

test "a save is ignored if any bit has changed, if it's cut short, or if it's another reading's" {
  file = Save.of(after([:forward(:word), :take_detour(:note), :zoom_in])).encode("name")
  expect decode(file, "name") is not none and decode(file, "other") is none
  for at in 0..file.size {
    expect decode(file[..at], "name") is none
    for bit in 0..8 {
      var damaged = copy file
      damaged[at] ^= u8(1) << bit
      expect decode(damaged, "name") is none
    }
  }
}

test "a save whose detour is its own way back is ignored" {
  save = Save.of(after([:forward(:word), :take_detour(:note), :zoom_in]))
  in_note = save.detour else panic("it's on a detour")
  app = open(reading(), each(Save { ..save, main: in_note }, Save { ..save, detour: save.main }))
  expect app.reader.word().text == "Rivers" and app.reader.chosen_zoom == 1
}

test "a save whose word isn't in the reading is ignored" {
  save = Save.of(after([:forward(:word), :zoom_in]))
  missing = SavedPlace { word_id: 1000, letter: 0 }
  app = open(reading(), each(Save { ..save, main: missing }, Save { ..save, detour: missing }))
  expect app.reader.word().text == "Rivers" and app.reader.chosen_zoom == 1
}

test "any save can be opened and shown" (save: Save) {
  expect not open(reading(), save).reader.screen(window).is_empty()
}

test "a save that was made on any piece of a word reopens on the joined word" {
  var pages = Pages {}
  pages.put_scaled_lines(
    72.0,
    100.0,
    "The sand¹ of the bank is pro- / vid- / ed by the river in flood.",
  )
  pages.put_scaled_lines(72.0, 220.0, "1 See the at- / las of Europe.", 8.0)
  (main, main_letter) = each(("pro-", 2), ("vid-", 0), ("ed", 0))
  (note, note_letter) = each(("at-", 2), ("las", 0))
  (main_place, note_place) = (place_of(main, pages), place_of(note, pages))
  save = Save { main: main_place, detour: note_place, zoom: 2, wants_map: false }
  var app = open(layout.analyze(pages.words), save)
  expect app.reader.word().text == "atlas" and app.reader.place().letter == note_letter
  expect app.reader.chosen_zoom == 2 and not app.wants_map
  app.reader.apply(:leave_detour, window)
  expect app.reader.word().text == "provided" and app.reader.place().letter == main_letter

  app = open(layout.analyze(pages.words), Save { ..save, detour: none })
  expect app.reader.word().text == "provided" and app.reader.visit is none
}

// An earlier version took the footnote for main text, or the main text for a detour.
test "a save reopens on its word, though that has moved into a detour or out of one" {
  var pages = Pages {}
  pages.put_fixed_lines(passages.rivers)
  pages.put_note("1 See the atlas.")
  (main, detour, word, way_back) = each<(Str, Str?, Str, Str)>(
    ("atlas.", none, "atlas.", "bend.¹"),
    ("See", "atlas.", "atlas.", "bend.¹"),
    ("Rivers", "Sand", "Sand", "Sand"),
    ("atlas.", "Sand", "Sand", "Sand"),
  )
  save = Save {
    main: place_of(main, pages),
    detour: detour.map(text => place_of(text, pages)),
    zoom: 2,
    wants_map: false,
  }

  var app = open(layout.analyze(pages.words), save)
  expect app.reader.word().text == word and app.reader.place().letter == 2
  expect app.reader.chosen_zoom == 2 and not app.wants_map
  app.reader.apply(:leave_detour, window) catch _ {}
  expect app.reader.word().text == way_back and app.reader.visit is none
}

fn place_of(text: Str, pages: Pages) -> SavedPlace {
  SavedPlace {
    word_id: pages.words.find_where(word => word.text == text) else panic("it's there"),
    letter: 2,
  }
}
