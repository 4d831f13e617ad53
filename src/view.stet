// Turns the game into the lines that the player reads.
import unicode
import ./crews { Needs }
import ./road { Stretch }
import ./village { Household, Skill, Village, household_count }

// Lines up a table whose first column holds names and whose others hold numbers.
fn columns(rows: [List<Text>]) -> Text {
  alignments = List.filled_by(rows[0].size, at => if at == 0 { unicode.Align.left } else { :right })
  unicode.format_table(rows, alignments).lines().map(line => "  {line}").join("\n")
}

pub fn strengths(village: Village) -> Text {
  var rows: List<List<Text>> = [["", "wading", "pulling", "balance"]]
  for household in Household.all {
    var row: List<Text> = [household.title]
    for skill in Skill.all { row.push("{village.strength(household, skill)}") }
    rows.push(row)
  }

  columns(rows)
}

fn needed_skills(needs: Needs) -> List<Skill> {
  Skill.all.filter(skill => needs.least[Int(skill)] > 0)
}

fn needs_text(needs: Needs) -> Text {
  skills = needed_skills(needs).map(skill => "{skill.name} {needs.least[Int(skill)]}").join(" and ")
  if needs.room < household_count {
    "{skills}, from at most {needs.room} households"
  } else {
    skills
  }
}

pub fn road_ahead(stretches: [Stretch]) -> Text {
  lines = stretches.map(stretch => {
    title = stretch.place.title.pad_end(16)
    reward = "{stretch.place.reward}".pad_start(3)
    "  {title}  {reward} morsels  needs {needs_text(stretch.needs)}"
  })

  lines.join("\n")
}
