// Checks that the lines with amounts agree with each other.
import ./amounts { Amount }
import ./kitchen { Food }
import ./syntax { Line, Mistake, Statement, key_of }

fn measured_in(statement: Statement) -> List<(Text, Amount)> {
  if statement is :supplies(_, listed) { return listed }
  :recipe(name, _, choices, some(makes)) = statement else return []
  foods = choices.flat_map(choice => {
    List.filled_by(choice.names.size, at => (copy choice.names[at], choice.amounts[at]))
  })

  foods + [(name, makes)]
}

table manner(unit: Str) -> Str {
  "g"    => "by weight"
  "ml"   => "by volume"
  "each" => "as each"
  else   => "in portions"
}

pub fn check(lines: [Line], foods: [Food]) {
  var firsts = Map<Text, (Text, Int)>(), supplied = Set<Text>()
  for line in lines {
    for (name, amount) in measured_in(line.statement) {
      if line.statement is :supplies(what, _) {
        food = foods.first_where(other => key_of(other.name) == key_of(name))
          else fail mistake(line, name, "isn't declared or used. Check its spelling")
        if what == "pack size" and food.is_recipe() {
          fail mistake(line, name, "is a recipe, so it can't have a pack size")
        }

        if food.kind is :dish(course) {
          fail mistake(line, name, "is a {course.name}, so it can't be stocked")
        }
      }

      (unit, number) = firsts.get_or_insert(key_of(name), (amount.unit, line.number))
      if unit != amount.unit {
        ways = "{manner(amount.unit)} here, but {manner(unit)} on line {number}"
        fail mistake(line, name, "is measured {ways}")
      }

      if line.statement is :supplies(what, _) and not supplied.add("{what}: {key_of(name)}") {
        fail mistake(line, name, "already has its {what}")
      }
    }
  }
}

fn mistake(line: Line, name: Str, fault: Str) -> Mistake {
  Mistake { line: line.number, message: "'{name}' {fault}" }
}
