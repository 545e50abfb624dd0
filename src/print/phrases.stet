// The wording that the plan has in common with the sections that `--shop` adds.
import ../core/kitchen { FoodId, Kitchen }
import ../search/planning { Menu }
import ../rules/wording

pub fn title_of(kitchen: Kitchen, menu: Menu, at: Size) -> Text {
  "{menu.course.letter}{at + 1} {kitchen.foods.name(menu.dishes[at].recipe)}"
}

pub fn add_section(edit text: Text, heading: Str, paragraphs: [Text]) {
  claim text == old text + wording.section(heading, paragraphs)

  if paragraphs.is_empty() { return }
  text.reserve(paragraphs.sum(paragraph => paragraph.size + 1))
  text.add("\n{heading}\n")
  for paragraph in paragraphs { text.add("\n{paragraph}") }
}

// `usual` is the slot's first choice.
pub fn left_out(kitchen: Kitchen, usual: FoodId) -> Text { "NO {kitchen.foods.name(usual)}" }

// Returns `written`, which stands for the food, with a note if that's a substitute.
pub fn picked(kitchen: Kitchen, usual: FoodId, food: FoodId, written: Str) -> Text {
  if food == usual { written } else { "{written} INSTEAD OF {kitchen.foods.name(usual)}" }
}
