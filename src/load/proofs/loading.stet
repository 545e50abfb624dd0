// How a line that the loader has taken in reaches the kitchen.
part of loading

spec fn Loader.has_line(self, line: [u8]) -> Bool {
  @unreadable is not none
    or line.size == 0
    or @has_text(line)
    or any text: Text { is_tidied(line, text) and @has_text(text) }
}

spec fn Loader.has_text(self, text: [u8]) -> Bool {
  is_declared(@pantry, text) or any line in @guest_lines { line.text == text }
}

spec fn are_parsed(lines: [KeptLine], parsed: [ParsedLine]) -> Bool {
  parsed.size == lines.size
    and every at, line in lines { syntax.is_read_as(line.text, parsed[at].statement) }
}

spec fn is_declared(collected: Pantry, text: [u8]) -> Bool {
  grammar.is_understood(text)
    and grammar.guest_in(text) is none
    and every entry in grammar.entries_in(text) { collected.declares(entry) }
}

spec fn is_seated(collected: Pantry, diners: [Diner], text: [u8]) -> Bool {
  grammar.is_understood(text)
    and grammar.gives_diet(text)
    and grammar.entries_in(text).size == 0
    and match grammar.guest_in(text) {
      some(guest) => any diner in diners { file_rules.is_guest(collected.foods, diner, guest) }
      none => true
    }
}

proof fn line_stays(before: Loader, after: Loader, line: [u8]) {
  require after.follows(before)
  claim if before.has_line(line) { after.has_line(line) }

  pantry.adding_keeps_entries(before.pantry, after.pantry)
}

proof fn lines_stay(before: Loader, after: Loader, lines: [[u8]]) {
  require after.follows(before)
  claim every line in lines {
    if before.has_line(line) { after.has_line(line) }
  } by {
    line_stays(before, after, line)
  }
}

pub spec fn has_whole_lines(text: [u8]) -> Bool { text.size == 0 or text.last() == '\n' }

pub proof fn pieces_add_up(before: Loader, after: Loader, earlier: [u8], piece: [u8]) {
  require before.has_read(earlier),
    has_whole_lines(earlier),
    after.follows(before),
    after.has_read(piece)
  claim after.has_read(earlier + piece)

  if earlier.size == 0 { return }
  lines = earlier[..earlier.size - 1]
  prove earlier == lines + ['\n'] + [] and earlier + piece == lines + ['\n'] + piece
  prove every line in earlier.parts('\n') {
    after.has_line(line) or after.has_line(without_mark(line))
  } by {
    line_stays(before, after, line)
  }
}

proof fn kitchen_has_the_lines(loader: Loader, settled: Pantry, loaded: Kitchen) {
  require loader.unreadable is none, settled.has_entries_of(loader.pantry)
  require loaded.foods == settled.foods, pantry.have_own_names(loaded.foods)
  require every line in loader.guest_lines { is_seated(settled, loaded.diners, line.text) }
  claim every file: List<u8> {
    if loader.has_read(file) { is_kitchen_of(loaded, file) }
  } by {
    prove every line in file.parts('\n') {
      file_rules.has_line(loaded, line) or file_rules.has_line(loaded, without_mark(line))
    } by {
      kitchen_has_the_line(loader, settled, loaded, line)
    }
  }
}

proof fn kitchen_has_the_line(loader: Loader, settled: Pantry, loaded: Kitchen, line: [u8]) {
  require loader.unreadable is none,
    settled.has_entries_of(loader.pantry),
    loaded.foods == settled.foods
  require every other in loader.guest_lines { is_seated(settled, loaded.diners, other.text) }
  claim if loader.has_line(line) { file_rules.has_line(loaded, line) }

  prove every text: Text {
    if loader.has_text(text) { file_rules.has_all_that_is_said(loaded, text) }
  }
}
