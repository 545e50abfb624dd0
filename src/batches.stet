// Scans a stretch of the file on several cores. A share of it only reads what's known so far, and
// the loader then goes through the shares' lines in order.
import ./kitchen { Kind, Page, Span }
import ./names
import ./scanning { Scanner }
import ./spellings { Spellings }

// A line that was scanned has its name and options in the share's page. Any other is given by where
// it is in the batch.
pub type Line =
  | recipe(kind: Kind, name: Span, name_hash: u32, options: Span)
  | other(start: Size, end: Size)

// `page` is the only thing that's kept. It's built in `draft`, so that it has no spare room.
pub data Share { lines: List<Line> = [], page: Page = Page {}, draft: Page = Page {} }

pub fn scan(text: [u8], spellings: Spellings, edit shares: [Share]) {
  count = shares.size
  shares.parallel_each((nth, edit share) => {
    start = line_start(text, nth * text.size / count)
    share.scan(text, start, line_start(text, (nth + 1) * text.size / count), spellings)
  })
}

// Returns the start of the first line that starts at or after `at`.
fn line_start(text: [u8], at: Size) -> Size {
  if at == 0 { 0 } else { min(at + text[at - 1..].find_or_end('\n'), text.size) }
}

fn Share.scan(edit self, text: [u8], start: Size, end: Size, spellings: Spellings) {
  // Neighboring shares have a cache line in common, so the lists are moved out while they grow.
  var lines = @lines.take(), draft = replace(edit @draft, Page {})
  var scanner = Scanner(), at = start
  lines.clear()
  draft.names.clear()
  draft.options.clear()
  while at < end {
    if scanner.scan(text[at..], spellings) is some(recipe) {
      (name, options) = draft.add(recipe.name, scanner.options_of(recipe))
      lines.push(:recipe(recipe.kind, name, names.hash(recipe.name), options))
      at += recipe.size
    } else {
      line_end = at + text[at..].find_or_end('\n')
      lines.push(:other(at, line_end))
      at = line_end + 1
    }
  }

  self = Share { lines, page: copy draft, draft }
}
