import ../../helpers { load }

// Returns the paragraph's lines for a stew, when its one diner dislikes egg.
fn lines_for(foods: Str, stew: Str) -> List<Text> {
  loaded =
    load("plain: egg, soy\n{foods}\nmain stew: {stew}\nhousehold Lind\ndiner Ada: dislikes egg")
  paragraphs = warning(loaded, planning.plan(loaded))
  paragraphs.flat_map(paragraph => paragraph.lines()[1..].map(line => copy line.trim()))
}

test "the longer name has to be declared, though its contents needn't be" {
  declared = each("plain: Soy Sauce", "ingredient Soy Sauce", "side Soy Sauce: soy")
  expect lines_for(declared, "soy or fish sauce") == ["stew: soy, not Soy Sauce"]
  expect lines_for("sauce dip: soy sauce\n{declared}", "soy or fish sauce, soy sauce")
    == ["stew: soy, not Soy Sauce"]
  expect lines_for("sauce dip: soy sauce", "soy or fish sauce").is_empty()
}

test "only a later choice of two or more words in the same list lends its last word" {
  for stew in ["soy or thai fish SAUCE", "soy or egg or fish sauce \u{200b} or hot sauce"] {
    expect lines_for("plain: soy sauce", stew) == ["stew: soy, not soy sauce"]
  }

  for stew in [
    "soy or sauce",
    "soy or \u{200b} sauce",
    "soy, fish sauce",
    "fish sauce or soy",
    "egg sauce or soy",
    "soy or fish sauce or SOY sauce",
  ] {
    expect lines_for("plain: soy sauce\ningredient egg sauce: egg", stew).is_empty()
  }
}

test "a choice that's left out gets no line" {
  expect lines_for(
    "plain: egg noodles\ningredient thin noodles: egg",
    "soy, egg or thin noodles or nothing",
  ).is_empty()
}
