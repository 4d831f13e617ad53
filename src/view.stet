// Turns the game into the lines that the player reads.
import unicode
import ./village { Household, Skill, Village }

// Lines up a table whose first column holds names and whose others hold numbers.
fn columns(rows: [List<Text>]) -> Text {
  alignments = List.filled_by(rows[0].size, at => if at == 0 { unicode.Align.left } else { :right })
  unicode.format_table(rows, alignments).lines().map(line => "  {line}").join("\n")
}

pub fn strengths(village: Village) -> Text {
  var rows: List<List<Text>> = [["", "wading", "pulling", "balance"]]
  for household in Household.all {
    var row: List<Text> = [household.title]
    for skill in Skill.all { row.push("{village.strength(household, skill)}") }
    rows.push(row)
  }

  columns(rows)
}
