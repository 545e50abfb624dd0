// Turns a kitchen file into a Kitchen, a piece of the file at a time.
import unicode
import ./batches { Line, Reading, Share }
import ./kitchen { Diner, Food, FoodId, Kitchen, Page, max_diners }
import ./names
import ./pantry { Pantry }
import ./scanning { Scanner }
import ./syntax { Mistake, Statement }

pub type NoDiners {}

// `guest_lines` has the households and diners, which wait until all the foods are known.
// `unreadable` is the first other line that couldn't be read. What follows it is ignored.
pub type Loader {
  pantry: Pantry,
  line_count: Int = 0,
  guest_lines: List<GuestLine> = [],
  unreadable: Mistake? = none,
  shares: List<Share> = [],
}
  claim @pantry.is_valid()

type GuestLine { number: Int, text: Text }

// `file_size` is a hint, and may be 0 if it isn't known.
pub fn Loader.new(file_size: Size = 0) -> Loader {
  var pantry = Pantry()
  pantry.reserve(min(file_size / 128, 1 << 15))
  Loader { pantry }
}

// Takes whole lines. Only the file's last may lack a line ending. Once the dishes have begun, it
// shares them among the cores if there are at least `worth_sharing` bytes.
pub fn Loader.add(edit self, lines: [u8], worth_sharing: Size = 50_000) {
  var rest = if @line_count == 0 { lines.strip_prefix("\u{feff}") else lines } else { lines }
  var scanner = Scanner()
  while not rest.is_empty() and @unreadable is none {
    if scanner.scan(rest, @pantry.spellings) is some(recipe) {
      if recipe.kind != :sauce and rest.size >= worth_sharing { return @add_shared(rest) }
      @line_count += 1
      @pantry.declare(recipe.name, recipe.kind, @line_count, scanner.options_of(recipe))
      rest = rest[recipe.size..]
    } else {
      (line, after) = rest.cut('\n')
      @add_line(line)
      rest = after else break
    }
  }
}

const share_count = 8

fn Loader.add_shared(edit self, text: [u8]) {
  var shares = @shares.take()
  shares.grow_to(share_count, Share {})
  batches.scan(text, @pantry.spellings, edit shares)
  spec scanned = shares
  spec start = @pantry
  for nth in 0..shares.size {
    invariant @pantry.extends(start)
      and every later in nth..scanned.size { identical(shares[later], scanned[later]) }

    page = replace(edit shares[nth].page, Page {})
    @add_share(text, shares[nth].lines, page, shares[nth].readings, proof_only(start))
    if @unreadable is not none { return }
  }

  @shares = shares
}

// `start` is the pantry as it was when the share was scanned.
fn Loader.add_share(
  edit self,
  text: [u8],
  lines: [Line],
  take page: Page,
  readings: ProofOnly<List<Reading>>,
  start: ProofOnly<Pantry>,
) {
  proved require batches.are_read(lines, readings, text, start.spellings, page),
    start.is_valid(),
    @pantry.extends(start)
  claim @pantry.extends(start)

  spec added = page
  number = @pantry.add_page(page)
  for at, line in lines {
    invariant @pantry.extends(start)
    invariant @pantry.foods.pages.get(number) is some(stored) and stored.extends(added)

    spec found = readings[at]
    prove line.has(found, text, start.spellings, added)
    match line {
      :recipe(kind, name, name_hash, options) => {
        proof pantry.spellings_stay_right(start, @pantry)
        proof unfold scanning.is_scanned(
          found.text, start.spellings, kind, found.name, found.options,
        )
        @line_count += 1
        food = Food { kind, line: @line_count, page: number, name, options }
        @pantry.declare_in_page(food, name_hash, proof_only(found.name), proof_only(found.options))
      }
      :other(from, to) => {
        @add_line(text[from..to])
        if @unreadable is not none { return }
      }
    }
  }
}

fn Loader.add_line(edit self, line: [u8]) {
  @line_count += 1
  @parse_line(line, @line_count) catch e {
    @unreadable = Mistake { line: @line_count, message: e.message }
  }
}

fn Loader.parse_line(edit self, line: [u8], number: Int) {
  text = syntax.tidied(line)
  if text.bytes.starts_with_no_case_ascii("diner")
      or text.bytes.starts_with_no_case_ascii("household") {
    @guest_lines.push(GuestLine { number, text })
  } else if syntax.parse(text) is some(statement) {
    @pantry.add(statement, number)
  }
}

// A file's mistakes are looked for in this order: lines that can't be read, foods, and diners.
pub fn Loader.finish(take self) -> Kitchen {
  Loader { pantry: collected, guest_lines, unreadable, .. } = take self
  statements = guest_lines.map(line => syntax.parse(line.text) catch e {
    fail Mistake { line: line.number, message: e.message }
  })

  if unreadable is some(mistake) { fail mistake }
  var pantry = collected, guests = Guests {}
  pantry.settle()
  for at, line in guest_lines {
    if statements[at] is some(statement) { guests.add(statement, line.number, pantry) }
  }

  if guests.diners.is_empty() { fail NoDiners {} }
  inner = pantry.inner()
  Kitchen(pantry.into_foods(), inner, guests.households, guests.diners)
}

type Guests {
  households: List<Text> = [],
  household_keys: Set<Text> = Set(),
  diners: List<Diner> = [],
}

fn Guests.add(edit self, statement: Statement, line: Int, pantry: Pantry) {
  match statement {
    :household(name) => {
      if not @household_keys.add(unicode.name_key(name)) {
        fail Mistake { line, message: "there's already a household called '{name}'" }
      }

      @households.push(name)
    }
    :diner(name, allergies, dislikes) => @diners.push(Diner {
      name,
      household: @household_for(name, line),
      allergies: restrictions(allergies, line, pantry),
      dislikes: restrictions(dislikes, line, pantry),
    })
    :plain(_) | :ingredient(_, _) | :recipe(_, _, _) => {}
  }
}

// Returns the household that a new diner joins, or fails if they can't be added.
fn Guests.household_for(self, name: Str, line: Int) -> Size {
  household = Size.of(@households.size - 1)
    else fail Mistake { line, message: "put a household line above the first diner" }
  if @diners.any(other => other.household == household and names.are_same(other.name, name)) {
    fail Mistake { line, message: "this household already has a diner called '{name}'" }
  }

  if @diners.size == max_diners {
    fail Mistake { line, message: "there can be at most {max_diners} diners" }
  }

  household
}

// A misspelled restriction would protect nobody, so it has to name a declared food.
fn restrictions(listed: [Str], line: Int, pantry: Pantry) -> List<FoodId> {
  listed.map(name => pantry.find_declared(name) else fail Mistake {
    line,
    message: "'{name}' isn't declared. Check its spelling, or add it to a 'plain:' line",
  })
}
