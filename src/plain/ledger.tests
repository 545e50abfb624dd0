// Checks that the lines with amounts agree with each other.
import ./amounts { Amount }
import ./syntax { Line, Mistake, Statement, key_of }

fn measured_in(statement: Statement) -> List<(Text, Amount)> {
  :recipe(name, _, choices, some(makes)) = statement else return []
  foods = choices.flat_map(choice => {
    List.filled_by(choice.names.size, at => (copy choice.names[at], choice.amounts[at]))
  })

  foods + [(name, makes)]
}

table manner(unit: Str) -> Str {
  "g"    => "by weight"
  "ml"   => "by volume"
  "each" => "as each"
  else   => "in portions"
}

pub fn check(lines: [Line]) {
  var firsts = Map<Text, (Text, Int)>()
  for line in lines {
    for (name, amount) in measured_in(line.statement) {
      (unit, number) = firsts.get_or_insert(key_of(name), (amount.unit, line.number))
      if unit != amount.unit {
        fail Mistake {
          line: line.number,
          message: "'{name}' is measured {manner(amount.unit)} here, but {manner(unit)} on line {number}",
        }
      }
    }
  }
}
