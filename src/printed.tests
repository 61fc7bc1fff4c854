// Reads what the program printed. It shares no code with the program.
import server/scenarios { CommandResult }

// What a run comes to if the files have these mistakes.
pub fn refusal(mistakes: [Str]) -> CommandResult {
  CommandResult { exit_code: 2, stderr: mistakes.map(each => "dish-margin: {each}\n").join("") }
}

// The lines of the paragraph that starts with `title`, or no lines if there isn't one.
pub fn paragraph(report: Str, title: Str) -> List<Text> {
  found = report.split_text("\n\n").first_where(each => each.starts_with(title)) else return []
  found.lines().map(line => Text(line))
}

// A line's amounts, in cents.
pub fn cents_in(line: Str) -> List<Int> {
  line.words().filter_map(word => if word.has('.') { word.replace(".", "").to_int() } else { none })
}

fn single_spaced(line: Str) -> Text { line.words().list().join(" ") }

// The rows of the first table, with one space between their cells.
pub fn plate_rows(outcome: CommandResult) -> List<Text> {
  lines = paragraph(outcome.stdout, "Dish ")
  expect lines.is_empty() == outcome.stdout.contains("\n\nNo dish could be costed")
  if lines.is_empty() { [] } else { lines[1..].map(line => single_spaced(line)) }
}

// The figures in a dish's row of the first table, in cents.
pub fn plate_cents(outcome: CommandResult, dish: Str) -> List<Int>? {
  cents_in(try plate_rows(outcome).first_where(row => row.starts_with("{dish} ")))
}

// The first row of the first table without its name, in a report that flags nothing.
pub fn figures(outcome: CommandResult) -> Text {
  expect outcome.exit_code == 0
  plate_rows(outcome)[0].words().list()[1..].join(" ")
}

// Just the supplier price, yield and portion effects of those figures.
pub fn cost_effects(outcome: CommandResult) -> Text {
  figures(outcome).words().list()[3..6].join(" ")
}

// The lines that follow the first table, as they're printed, apart from blank ones.
pub fn after_plate_rows(outcome: CommandResult) -> List<Text> {
  outcome.stdout.split_text("\n\n")
    .list()[2..]
    .flat_map(part => part.lines().map(line => Text(line)))
}

// The first table's rows and each line after them, single spaced, in a report that flags nothing.
pub fn body(outcome: CommandResult) -> List<Text> {
  expect outcome.exit_code == 0
  plate_rows(outcome) + after_plate_rows(outcome).map(line => single_spaced(line))
}

// The table in dollars, as it's printed below its heading. It has to follow the first table.
pub fn dollar_table(outcome: CommandResult) -> Text {
  [_, _, heading, found, ..] =
    outcome.stdout.split_text("\n\n").list() else panic("there's a second table")
  expect heading.starts_with("In dollars")
  found.trim_end()
}

// Its rows, with one space between their cells.
pub fn dollar_rows(outcome: CommandResult) -> List<Text> {
  dollar_table(outcome).lines()[1..].map(line => single_spaced(line))
}

// The figure and the story that follow the label on a line of --detail.
pub fn entry(line: Str, label: Str) -> (Int, Text) {
  expect line.starts_with("{label}  ")
  (figure, story) = line.trim_prefix(label).trim().cut(' ')
  (cents_in(figure)[0], (story else "").trim())
}

// The lines of --detail below the dishes' names, as "label: story", in a report that flags nothing.
pub fn stories(outcome: CommandResult) -> List<Text> {
  expect outcome.exit_code == 0
  outcome.stdout.lines().filter(line => line.starts_with(" ")).map(line => {
    cells = line.split_text("  ").map(cell => Text(cell.trim())).filter(cell => cell != "")
    (cells[..1] + cells[2..]).join(": ")
  })
}

// Each line that follows "Flagged and left uncosted".
pub fn flags(outcome: CommandResult) -> List<Text> {
  expect outcome.exit_code == 1
  (outcome.stdout.cut_text("uncosted\n").1 else "").lines().map(line => Text(line.trim()))
}
