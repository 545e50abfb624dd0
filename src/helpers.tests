// Helpers that the tests of several modules share.
import ./core/kitchen { FoodId, Kitchen }
import ./load/loading { Loaded, Loader }
import ./load/syntax { Mistake }

// Ada can have none of the mains, each for another kind of reason, and nothing has shellfish in it.
pub const awkward = """
  plain: milk, nuts, seeds, pasta, rice, fish, shellfish
  ingredient parmesan: milk
  ingredient pecorino: milk
  sauce pesto: nuts or seeds, parmesan or pecorino
  main bowl: pasta, pesto
  main risotto: rice, stock cube or fish, milk or nothing
  main congee: rice
  household Lind
  diner Ada: allergic to milk, nuts, shellfish; dislikes fish, congee
  diner Ben: eats anything
  """

// Half of the files are cut in two, and have their recipes scanned in shares however few they are.
pub fn load_all(file: [u8]) -> Loaded {
  var loader = Loader()
  if file.size % 2 == 0 {
    loader.add(file)
  } else {
    middle = (file[..file.size / 2].find_last('\n') else -1) + 1
    for piece in [file[..middle], file[middle..]] { loader.add(piece, worth_sharing: 0) }
  }

  loader.finish()
}

pub fn load(file: [u8]) -> Kitchen { load_all(file).kitchen }

// Returns the file's mistake, after the number of its line.
pub fn complaint(file: [u8]) -> Text {
  _ = load_all(file) catch Mistake(e) { return "{e.line}: {e.message}" }
  "accepted"
}

pub fn names_of(kitchen: Kitchen) -> List<Text> {
  List.filled_by(kitchen.foods.all.size, id => copy kitchen.foods.name(id))
}

pub fn id_of(kitchen: Kitchen, name: Str) -> FoodId {
  names_of(kitchen).find_where(other => other == name) else panic("no such food")
}

// A kitchen whose one main has two choices for each pair of diners, and so 2^pairs variations.
pub fn quarreling_pairs(pairs: Size) -> Kitchen {
  choices = List.filled_by(pairs, n => "a{n} or b{n}")
  var text = "main stew: {choices.join(", ")}\nhousehold Lind\n"
  for n in 0..pairs {
    text.add("plain: a{n}, b{n}\ndiner A{n}: dislikes a{n}\ndiner B{n}: dislikes b{n}\n")
  }

  load(text)
}
