// Turns a kitchen file into a Kitchen and a Ledger, a piece of the file at a time.
import ../core/kitchen { Diner, Food, FoodId, Kind, Kitchen, Option, Page, max_diners }
import ../core/names
import ./ledger { Ledger }
import ./pantry { Pantry }
import ./parallel_scan { Line, Reading, Share }
import ./scanning { Scanner }
import ./spellings { Spellings }
import ./syntax { Mistake, Statement }
import ../proofs/line_lemmas
import ../rules/file_rules { is_kitchen_of, is_tidied, without_mark }
import ../rules/grammar

part proofs/loading

pub type NoDiners {}

pub data Loaded { kitchen: Kitchen, ledger: Ledger }

// `guest_lines` has the households and diners, which wait until all the foods are known. So do the
// amounts in `measured_lines`, since a food's id may change until then.
// `unreadable` is the first other line that couldn't be read. What follows it is ignored.
pub type Loader {
  pantry: Pantry,
  line_count: Int = 0,
  guest_lines: List<KeptLine> = [],
  measured_lines: List<KeptLine> = [],
  unreadable: Mistake? = none,
  shares: List<Share> = [],
}
  claim @pantry.is_valid()

// True if the loader has taken in each of the text's lines, or is going to refuse the file.
pub spec fn Loader.has_read(self, text: [u8]) -> Bool {
  every line in text.parts('\n') { @has_line(line) or @has_line(without_mark(line)) }
}

// True if it has lost no line that it had.
pub spec fn Loader.follows(self, before: Loader) -> Bool {
  @pantry.extends(before.pantry)
    and before.guest_lines.is_prefix_of(@guest_lines)
    and (before.unreadable is none or @unreadable is not none)
}

type KeptLine { number: Int, text: Text }

// `file_size` is a hint, and may be 0 if it isn't known.
pub fn Loader.new(file_size: Size = 0) -> Loader {
  var pantry = Pantry()
  pantry.reserve(min(file_size / 128, 1 << 15))
  Loader { pantry }
}

const byte_order_mark = "\u{feff}"

// Takes whole lines. Only the file's last may lack a line ending. Once the dishes have begun, it
// shares them among the cores if there are at least `worth_sharing` bytes.
pub fn Loader.add(edit self, lines: [u8], worth_sharing: Size = 50_000) {
  claim @follows(old self) and @has_read(lines)

  text = if @line_count == 0 { lines.strip_prefix(byte_order_mark) else lines } else { lines }
  @add_lines(text, worth_sharing)
  proof if text != lines { line_lemmas.longer_first_part(byte_order_mark, text, '\n') }
}

fn Loader.add_lines(edit self, text: [u8], worth_sharing: Size) {
  claim @follows(old self) and every line in text.parts('\n') { @has_line(line) }

  var rest = text, scanner = Scanner()
  while not rest.is_empty() and @unreadable is none {
    invariant @follows(old self)
    invariant every other in text.parts('\n') { @has_line(other) or rest.parts('\n').has(other) }

    spec before = self
    if scanner.scan(rest, @pantry.spellings) is some(recipe) {
      if recipe.kind != :sauce and rest.size >= worth_sharing {
        @add_shared(rest)
        return
      }

      @add_recipe(
        recipe.name,
        recipe.kind,
        scanner.options_of(recipe),
        proof_only(rest[..recipe.size - 1]),
      )
      rest = rest[recipe.size..]
    } else {
      (line, after) = rest.cut('\n')
      @add_line(line)
      rest = after else []
    }

    proof lines_stay(before, self, text.parts('\n'))
  }
}

inline fn Loader.add_recipe(
  edit self,
  name: Str,
  kind: Kind,
  options: [Option],
  line: ProofOnly<List<u8>>,
) {
  proved require scanning.is_scanned(line, @pantry.spellings, kind, name, options)
  claim @follows(old self) and @has_line(line)

  @line_count += 1
  @pantry.declare(name, kind, @line_count, options)
}

const share_count = 8

fn Loader.add_shared(edit self, text: [u8]) {
  claim @follows(old self) and every line in text.parts('\n') { @has_line(line) }

  var shares = @shares.take()
  shares.grow_to(share_count, Share {})
  parallel_scan.scan(text, @pantry.spellings, edit shares)
  spec scanned = shares
  spec start = self
  for nth in 0..shares.size {
    spec before = self
    page = replace(edit shares[nth].page, Page {})
    @add_share(text, shares[nth].lines, page, shares[nth].readings, proof_only(start.pantry))
    if @unreadable is not none { return }
    prove every done in 0..nth {
      every found in scanned[done].readings { @has_line(found.text) }
    } by {
      line_stays(before, self, found.text)
    }
  }

  @shares = shares
}

// `start` is the pantry as it was when the share was scanned.
fn Loader.add_share(
  edit self,
  text: [u8],
  lines: [Line],
  take page: Page,
  readings: ProofOnly<List<Reading>>,
  start: ProofOnly<Pantry>,
) {
  proved require parallel_scan.are_read(lines, readings, text, start.spellings, page),
    start.is_valid(),
    @pantry.extends(start)
  claim @follows(old self) and every found in readings { @has_line(found.text) }

  spec added = page
  number = @pantry.add_page(page)
  for at, line in lines {
    invariant @pantry.foods.pages.get(number) is some(stored) and stored.extends(added)

    spec before = self
    spec found = readings[at]
    prove line.has(found, text, start.spellings, added)
    match line {
      :recipe(kind, name, name_hash, options) => {
        proof pantry.spellings_stay_right(start, @pantry)
        proof unfold scanning.is_scanned(
          found.text, start.spellings, kind, found.name, found.options,
        )
        @line_count += 1
        food = Food { kind, is_declared: true, line: @line_count, page: number, name, options }
        @pantry.declare_in_page(food, name_hash, proof_only(found.name), proof_only(found.options))
      }
      :other(from, to) => {
        @add_line(text[from..to])
        if @unreadable is not none { return }
      }
    }

    prove @has_line(found.text)
    prove every done in 0..at { @has_line(readings[done].text) } by {
      line_stays(before, self, readings[done].text)
    }
  }
}

fn Loader.add_line(edit self, line: [u8]) {
  claim @follows(old self) and @has_line(line)

  @line_count += 1
  @parse_line(line, @line_count) catch e {
    @unreadable = Mistake { line: @line_count, message: e.message }
  }
}

fn Loader.parse_line(edit self, line: [u8], number: Int) {
  claim @follows(old self)
  claim if succeeds { @has_line(line) }

  text = syntax.tidied(line)
  prove is_tidied(line, text)
  if text.bytes.starts_with_no_case_ascii("diner")
      or text.bytes.starts_with_no_case_ascii("household") {
    @guest_lines.push(KeptLine { number, text })
  } else if syntax.parse(text) is some(statement) {
    @pantry.add(statement, number)
    if statement.has_amounts() { @measured_lines.push(KeptLine { number, text }) }
  }
}

// Only one mistake is reported, and they're looked for in this order:
// 1. The first line that can't be read.
// 2. Foods that contradict each other.
// 3. Amounts, stock and packs, line by line.
// 4. Households and diners, line by line.
//
// A diner with no diet belongs to the last step, but also takes the place of any mistake that an
// earlier step finds on a later line.
pub fn Loader.finish(take self) -> Loaded {
  claim every file: List<u8> {
    if succeeds and @has_read(file) { is_kitchen_of(result.kitchen, file) }
  }

  spec loader = self
  Loader { pantry: collected, guest_lines, measured_lines, unreadable, .. } = take self
  (parsed, unreadable_guest) = parse_guests(guest_lines)
  var pantry = collected, guests = Guests {}
  ledger = {
    // Any guest's line is above `unreadable`, since nothing after that is kept.
    if (unreadable_guest else unreadable) is some(mistake) { fail mistake }
    pantry.settle()
    ledger_of(measured_lines, pantry)
  } catch Mistake(found) {
    diner = parsed.first_where(line => line.statement is :diner(_, none))
    fail if diner is some(line) and line.number < found.line { no_diet(line.number) } else { found }
  }

  for at, line in parsed {
    invariant every done in 0..at { is_seated(pantry, guests.diners, guest_lines[done].text) }

    guests.add(line.statement, line.number, pantry)
  }

  if guests.diners.is_empty() { fail NoDiners {} }
  inner = pantry.inner()
  spec settled = pantry
  (foods, index) = pantry.into_foods()
  loaded = Kitchen(foods, index, inner, guests.households, guests.diners)
  proof kitchen_has_the_lines(loader, settled, loaded)
  Loaded { kitchen: loaded, ledger }
}

type ParsedLine { number: Int, statement: Statement }

// Stops at the first line that can't be read, and returns its mistake too.
fn parse_guests(lines: [KeptLine]) -> (List<ParsedLine>, Mistake?) {
  claim if result.1 is none { are_parsed(lines, result.0) }

  var parsed = List<ParsedLine>()
  for line in lines {
    found = syntax.parse(line.text) catch e {
      return (parsed, Mistake { line: line.number, message: e.message })
    }

    statement = found else panic("a guest's line isn't blank or a comment")
    parsed.push(ParsedLine { number: line.number, statement })
  }

  (parsed, none)
}

// Whatever is before a colon is only a name, so "diner Ada no nuts" would protect nobody.
fn no_diet(line: Int) -> Mistake {
  Mistake {
    line,
    message: "write a diner as in 'diner Ada: allergic to milk' or 'diner Ben: eats anything'",
  }
}

fn ledger_of(lines: [KeptLine], pantry: Pantry) -> Ledger {
  var ledger = Ledger()
  for line in lines {
    statement = (syntax.parse(line.text) catch _ { none }) else panic("the line was read before")
    ledger.add(statement, line.number, pantry)
  }

  ledger
}

type Guests {
  households: List<Text> = [],
  household_keys: Set<Text> = Set(),
  diners: List<Diner> = [],
}

fn Guests.add(edit self, statement: Statement, line: Int, pantry: Pantry) {
  claim (old @diners).is_prefix_of(@diners) and statement.entries().size == 0
  claim if succeeds and statement is :household(name) {
    @households == old @households + [name] and @diners == old @diners
  }

  claim if succeeds and statement is :diner(_, diet) {
    diet is not none
      and @households == old @households
      and @diners.size == old @diners.size + 1
      and @diners[@diners.size - 1].household == @households.size - 1
  }

  claim if succeeds and statement.guest() is some(guest) {
    any diner in @diners { file_rules.is_guest(pantry.foods, diner, guest) }
  }

  match statement {
    :household(name) => {
      if not @household_keys.add(names.key_of(name)) {
        fail Mistake { line, message: "there's already a household called '{name}'" }
      }

      @households.push(name)
    }
    :diner(name, given) => {
      household = @household_for(name, line)
      diet = given else fail no_diet(line)
      @diners.push(Diner {
        name,
        household,
        allergies: restrictions(diet.allergies, line, pantry),
        dislikes: restrictions(diet.dislikes, line, pantry),
      })
    }
    :plain(_) | :ingredient(_, _) | :recipe(_, _, _, _) | :have(_) | :packs(_) =>
      panic("only the guests wait")
  }
}

// Returns the household that a new diner joins, or fails if they can't be added.
fn Guests.household_for(self, name: Str, line: Int) -> Size {
  household = Size.of(@households.size - 1)
    else fail Mistake { line, message: "put a household line above the first diner" }
  if @diners.any(other => other.household == household and names.are_same(other.name, name)) {
    fail Mistake { line, message: "this household already has a diner called '{name}'" }
  }

  if @diners.size == max_diners {
    fail Mistake { line, message: "there can be at most {max_diners} diners" }
  }

  household
}

// A misspelled restriction would protect nobody, so it has to name a declared food.
fn restrictions(listed: [Str], line: Int, pantry: Pantry) -> List<FoodId> {
  claim if succeeds {
    file_rules.are_foods(pantry.foods, result, grammar.keys(listed))
  }

  listed.map(name => pantry.find_declared(name) else fail Mistake {
    line,
    message: "'{name}' isn't declared. Check its spelling, or add it to a 'plain:' line",
  })
}
