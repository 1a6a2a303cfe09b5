// What each key does, to the reading or to the help.
import extra/tui { Event, Key }
import ./help
import ./lens { Place, Window }
import ./prompt { Prompt, Question }
import ./reader { Bookmark, Command, Reader, Refusal }
import ./search { Direction, Matches }

// A move that u can undo.
pub data Jump { from: Bookmark, is_find: Bool = false }

// `help` is the place in the list of keys, while that's open. `refusal` says why the last command
// did nothing. `jumps` are those that aren't undone, with the latest last. `matches` are of the
// last text that was found, and `match_number` says which of them the last command led to.
pub data App {
  reader: Reader,
  help: Reader? = none,
  prompt: Prompt? = none,
  refusal: Refusal? = none,
  wants_map: Bool = true,
  jumps: List<Jump> = [],
  matches: Frozen<Matches>? = none,
  match_number: Int? = none,
}

pub fn App.shown(self) -> read Reader {
  if @help is some(open) { open } else { @reader }
}

// Returns false if the key gives no command. While there's a prompt, keys go to `answer` instead.
pub fn App.press(edit self, key: Key, window: Window) -> Bool {
  spec was = old @reader

  // Changing the magnification keeps the student's place, and so does all that's done in the help.
  claim if key is :char('+' | '=' | '-') {
    @reader.main_place == was.main_place and @reader.visit == was.visit
  }

  claim if old @help is not none { identical(@reader, was) }

  // No key but f, F and u changes the place in the main text on the way to a detour, on one, or on
  // the way back.
  claim if key is not :char('f' | 'F' | 'u')
      and (was.visit is not none or @reader.visit is not none) {
    @reader.main_place == was.main_place
  }

  claim if key is :escape and old @help is none {
    @reader.visit is none and @reader.main_place == was.main_place
  }

  // In the main text, Space and Tab pass over only letters that were on the screen, and say that
  // it's the end only if the rest of it was.
  claim every passed: Place {
    if key is :char(' ') | :tab
        and old @help is none
        and was.visit is none
        and passed.is_between(was.main_place, @read_to()) {
      lens.screen_shows(was.screen(window), was.document.main, passed)
    }
  }

  // Only Enter, Tab, m, f, F and u lead off the main text.
  claim if was.visit is none and key is not (:enter | :tab | :char('m' | 'f' | 'F' | 'u')) {
    @reader.visit is none
  }

  // Only m leads to skipped text, and u back to it.
  claim if key is not :char('m' | 'u')
      and (key is not :char('f' | 'F') or (old self).has_own_matches())
      and @reader.is_on_margin_text() {
    was.is_on_margin_text()
  }

  claim identical(@reader.document, was.document) and identical(@matches, old @matches)

  // From a match, f goes to the next and F to the one before, so each comes once before any comes
  // round again.
  claim if old @help is none
      and jump_key_for(key) is some(:find_again(direction))
      and @matches is some(matches)
      and matches.are_in(was.document) {
    every index, at in matches.all {
      if was.bookmark() == at {
        @reader.bookmark() == matches.all[matches.beside(index, direction)]
          and @match_number == matches.beside(index, direction) + 1
      }
    }
  }

  // u returns to just where the last jump was from, and a jump is from just where the student was.
  claim if old @help is none {
    match key {
      :char('u') => if (old @jumps).last() is some(last) {
        @reader.bookmark() == last.from and @jumps + [last] == old @jumps
      } else {
        identical(@reader, was) and @jumps.is_empty()
      }
      :home | :end => @has_recorded(old self, false)
      :char('f' | 'F') if (old @jumps).last()?.is_find != true => @has_recorded(old self, true)
      else => @jumps == old @jumps
    }
  } else {
    @jumps == old @jumps
  }

  // Only / and g lead to a prompt, and they don't move the student.
  claim if key is :char('/' | 'g') { identical(@reader, was) } else { @prompt == old @prompt }

  if @help is none and jump_key_for(key) is some(jump_key) {
    (@refusal, @match_number) = (none, none)
    match jump_key {
      :ask(question) => @prompt = Prompt { question }
      :find_again(direction) => @find_again(direction)
      :undo => @undo_jump()
    }

    return true
  }

  command = command_for(key) else return false
  (@refusal, @match_number) = (none, none)
  if edit @help is some(open) {
    var is_done = command is :leave_detour
    open.apply(command, window) catch refusal { is_done = refusal is :at_end }
    if is_done { @help = none }
  } else {
    from = @reader.bookmark()
    @reader.apply(command, window) catch refusal { @refusal = refusal }
    if command is :to_start | :to_end { @record(Jump { from }) }
  }

  true
}

// Gives an event to the prompt. Returns false if there's none, or if the event isn't for it, as
// Ctrl-C isn't.
pub fn App.answer(edit self, event: Event) -> Bool {
  // Typing, cancelling or finding nothing never moves the student, or changes where u leads.
  claim if event is not :key(:enter, :plain)
      or @prompt is not none
      or (old @prompt is some(asked) and (asked.has_failed or asked.typed.is_empty())) {
    identical(@reader, old @reader) and @jumps == old @jumps
  }

  claim if old @prompt is some(asked)
      and asked.question is :text
      and search.find(old @reader.document, asked.typed) is none {
    identical(@reader, old @reader) and identical(@matches, old @matches)
  }

  claim if old @prompt is some(asked) { @has_recorded(old self, asked.question is :text) }

  // Neither a find nor g leads to skipped text.
  claim if @reader.is_on_margin_text() { identical(@reader, old @reader) }
  claim if (old self).has_own_matches() { @has_own_matches() }

  edit open = @prompt else return false
  match event {
    :key(_, _) | :paste(_) if open.has_failed => @prompt = none
    :key(:char(char), :plain) => open.typed.push_char(char)
    :paste(text) => for char in text.chars {
      open.typed.push_char(if char.is_space() { ' ' } else { char })
    }
    :key(:backspace, :plain) => _ = open.typed.pop()
    :key(:enter, :plain) if not open.typed.is_empty() => {
      asked = copy open
      @prompt = if @go_as(asked) { none } else { Prompt { ..asked, has_failed: true } }
    }
    :key(:enter | :escape, :plain) => @prompt = none
    else => {}
  }

  event is :key(_, :plain) | :paste(_)
}

// Returns false if there's nowhere to go.
fn App.go_as(edit self, asked: Prompt) -> Bool {
  from = @reader.bookmark()
  match asked.question {
    :text => {
      matches = search.find(@reader.document, asked.typed) else return false
      @match_number = go_to_match(edit @reader, matches, :next)
      @matches = Frozen.of(matches)
    }
    :page => {
      number = asked.typed.trim().parse_digits(10) else return false
      word = @reader.document.main.start_of_page(number) else return false
      @reader.go_to(Bookmark { main_place: Place { word } })
    }
  }

  @record(Jump { from, is_find: asked.question is :text })
  true
}

fn App.find_again(edit self, direction: Direction) {
  matches = @matches else {
    @refusal = :nothing_found
    return
  }

  from = @reader.bookmark()
  @match_number = go_to_match(edit @reader, matches, direction)
  if @jumps.last()?.is_find != true { @record(Jump { from, is_find: true }) }
}

// Returns the match's number, counting from 1.
fn go_to_match(edit reader: Reader, matches: Matches, direction: Direction) -> Int {
  index = matches.nearest(reader, direction)
  reader.go_to(matches.all[index])
  index + 1
}

// It's a jump only if it moved the student.
fn App.record(edit self, jump: Jump) {
  if jump.from != @reader.bookmark() { @jumps.push(jump) }
}

fn App.undo_jump(edit self) {
  if @jumps.pop() is some(jump) { @reader.go_to(jump.from) } else { @refusal = :no_jump }
}

// Whether there's one more jump, from where the student was, if they've moved.
spec fn App.has_recorded(self, before: App, is_find: Bool) -> Bool {
  from = before.reader.bookmark()
  @jumps
    == if @reader.bookmark() == from {
      before.jumps
    } else {
      before.jumps + [Jump { from, is_find }]
    }
}

// Whether any matches are of this reading. There are none at first, and each key keeps it so.
spec fn App.has_own_matches(self) -> Bool {
  if @matches is some(matches) { matches.are_in(@reader.document) } else { true }
}

spec fn App.read_to(self) -> Place {
  if @refusal is some(:at_end) {
    Place { word: @reader.document.main.words.size }
  } else {
    @reader.main_place
  }
}

pub fn App.toggle_help(edit self) {
  claim identical(@reader, old @reader)

  @help = if @help is none { @reader.open_another(help.as_document()) } else { none }
}

// These keys work on the reading, and not in the help.
type JumpKey = ask(Question) | find_again(Direction) | undo

table jump_key_for(key: Key) -> JumpKey? {
  :char('/') => :ask(:text)
  :char('g') => :ask(:page)
  :char('f') => :find_again(:next)
  :char('F') => :find_again(:previous)
  :char('u') => :undo
  else       => none
}

table command_for(key: Key) -> Command? {
  :char(' ') or :page_down             => :forward(:screen)
  :char('b') or :backspace or :page_up => :back(:screen)
  :tab                                 => :tour
  :right                               => :forward(:word)
  :left                                => :back(:word)
  :down                                => :forward(:row)
  :up                                  => :back(:row)
  :char(']')                           => :forward(:block)
  :char('[')                           => :back(:block)
  :char('n')                           => :forward(:page)
  :char('p')                           => :back(:page)
  :home                                => :to_start
  :end                                 => :to_end
  :enter                               => :take_detour(:note)
  :char('m')                           => :take_detour(:margin_text)
  :escape                              => :leave_detour
  :char('+') or :char('=')             => :zoom_in
  :char('-')                           => :zoom_out
  else                                 => none
}
