// Scans a stretch of the file on several cores. A share of it only reads what's known so far, and
// the loader then goes through the shares' lines in order.
import ../core/kitchen { Kind, Option, Page, Span }
import ../core/names
import ./scanning { Scanner }
import ./spellings { Spellings }
import ../proofs/line_lemmas { is_line_start, line_at }

// A line that was scanned has its name and options in the share's page. Any other is given by where
// it is in the text.
pub type Line =
  | recipe(kind: Kind, name: Span, name_hash: u32, options: Span)
  | other(start: Size, end: Size)

// `page` is the only thing that's kept. It's built in `draft`, so that it has no spare room.
pub data Share {
  lines: List<Line> = [],
  page: Page = Page {},
  draft: Page = Page {},
  readings: ProofOnly<List<Reading>> = proof_only([]),
}

// The text of one of a share's lines, and for a recipe, what its spans have.
pub spec data Reading { text: List<u8>, name: List<u8>, options: List<Option> }

pub spec fn Line.has(self, reading: Reading, text: [u8], spellings: Spellings, page: Page) -> Bool {
  match self {
    :recipe(kind, name, name_hash, options) => page.has(
      (name, options),
      reading.name,
      reading.options,
    )
      and name_hash == names.hash_of(names.key(reading.name))
      and scanning.is_scanned(reading.text, spellings, kind, reading.name, reading.options)
    :other(start, end) => start <= end <= text.size and text[start..end] == reading.text
  }
}

pub spec fn are_read(
  lines: [Line],
  readings: [Reading],
  text: [u8],
  spellings: Spellings,
  page: Page,
) -> Bool {
  readings.size == lines.size
    and every at, line in lines { line.has(readings[at], text, spellings, page) }
}

pub spec fn has_line(readings: [Reading], line: [u8]) -> Bool {
  any reading in readings { reading.text == line }
}

spec fn has_lines(readings: [Reading], text: [u8], from: Int, to: Int) -> Bool {
  every at in from..to {
    if is_line_start(text, at) { has_line(readings, line_at(text, at)) }
  }
}

pub fn scan(text: [u8], spellings: Spellings, edit shares: [Share]) {
  require shares.size > 0
  claim every share in shares {
    are_read(share.lines, share.readings, text, spellings, share.page)
  }

  claim every line in text.parts('\n') {
    line.size == 0 or any share in shares { has_line(share.readings, line) }
  }

  count = shares.size
  cuts = List.filled_by(count + 1, nth => line_start(text, nth * text.size / count))
  shares.parallel_each((nth, edit share) => share.scan(text, cuts[nth], cuts[nth + 1], spellings))
  prove cuts[0] == 0 and cuts[count] == text.size
  prove every nth, share in shares { has_lines(share.readings, text, cuts[nth], cuts[nth + 1]) }
  proof cuts_leave_no_gap(cuts, count)
  proof line_lemmas.each_line_has_a_start(text, 0)
}

proof fn cuts_leave_no_gap(cuts: [Size], count: Int) {
  require 0 <= count < cuts.size
  claim every at in cuts[0]..cuts[count] {
    any nth in 0..count { cuts[nth] <= at < cuts[nth + 1] }
  }

  if count > 0 { cuts_leave_no_gap(cuts, count - 1) }
}

// Returns the start of the first line that starts at or after `at`.
fn line_start(text: [u8], at: Size) -> Size {
  claim result == text.size or is_line_start(text, result)
  claim if at == 0 or at == text.size { result == at }

  if at == 0 { 0 } else { min(at + text[at - 1..].find_or_end('\n'), text.size) }
}

fn Share.scan(edit self, text: [u8], start: Size, end: Size, spellings: Spellings) {
  claim are_read(@lines, @readings, text, spellings, @page)
    and has_lines(@readings, text, start, end)

  // Neighboring shares have a cache line in common, so the lists are moved out while they grow.
  var lines = @lines.take(), draft = replace(edit @draft, Page {})
  var scanner = Scanner(), at = start
  spec var readings = List<Reading>()
  lines.clear()
  draft.names.clear()
  draft.options.clear()
  while at < end {
    spec line = line_at(text, at)
    if scanner.scan(text[at..], spellings) is some(recipe) {
      (name, options) = draft.add(recipe.name, scanner.options_of(recipe))
      lines.push(:recipe(recipe.kind, name, names.hash(recipe.name), options))
      spec readings =
        readings + [Reading { text: line, name: recipe.name, options: scanner.options_of(recipe) }]
      at += recipe.size
    } else {
      line_end = at + text[at..].find_or_end('\n')
      lines.push(:other(at, line_end))
      spec readings = readings + [Reading { text: line, name: [], options: [] }]
      at = line_end + 1
    }
  }

  self = Share { lines, page: copy draft, draft, readings: proof_only(readings) }
}
