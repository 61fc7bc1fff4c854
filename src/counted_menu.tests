// Adds counts to generated kitchens, and checks the table in dollars against the rest of the page.
import big { Integer }
import server/scenarios { CommandResult }
import ./kitchen { Kitchen, dish_names }
import ./period_files { Files, run }
import ./printed { dollar_rows, dollar_table, plate_cents }

type Plates = Int where 0 <= it <= 1000

fn with_counts(files: Files, counts: [Plates?]) -> Files {
  lines = files.menu.split(';').filter_map(line => {
    dish = try dish_names.find_where(name => line.starts_with(name))
    "{line},{counts[dish].map(count => "{count}") else ""}"
  })

  files.counting(lines.join(";"))
}

data Row { name: Text, figures: List<i128> }

fn Row.read(line: Str) -> Row {
  words = line.words().list()
  figures = words[1..].map(word => {
    Integer.parse_decimal(word.trim_prefix("+"))?.to_i128() else panic("it's a whole number")
  })

  Row { name: words[0], figures }
}

fn nearest_dollar(cents: i128) -> i128 {
  (cents + if cents < 0 { -50 } else { 50 }) / 100
}

// `plate` has the first table's change and four effects, in cents.
fn check_row(row: Row, plate: [Int], count: Plates) {
  exact = plate.map(cents => i128(cents) * count)
  nearest = exact.map(cents => nearest_dollar(cents))
  shown = row.figures[1..]
  expect row.figures[0] == count and shown[0] == nearest[0] and shown[0] == shown[1..].sum()
  if nearest[0] == nearest[1..].sum() { expect shown == nearest }
  for i, cents in exact { expect -100 < shown[i] * 100 - cents < 100 }
}

test "counts add a table that follows from the first, and change nothing else" (
  kitchen: Kitchen,
  earlier: [Plates?; 3],
  later: [Plates?; 3],
  with_detail: Bool,
) with scenarios {
  (before, after) = kitchen.periods()
  options = if with_detail { "--detail" } else { "" }
  plain = run(before.files(), after.files(), options)
  counted = run(with_counts(before.files(), earlier), with_counts(after.files(), later), options)
  expected = [0, 1, 2].filter_map(dish => {
    (dish_names[dish], try plate_cents(plain, dish_names[dish]), try later[dish])
  })

  if expected.is_empty() {
    expect counted == plain
    return
  }

  added = "\nIn dollars, on the plates sold in b\n\n{dollar_table(counted)}\n"
  expect CommandResult { ..counted, stdout: counted.stdout.replace(added, "") } == plain

  var rows = dollar_rows(counted).map(line => Row.read(line))
  total = rows.pop() else panic("there's a Total")
  expect total.name == "Total" and rows.size == expected.size
  expect total.figures == List.filled_by(6, i => rows.sum(row => row.figures[i]))
  expect rows.map(row => (row.figures[1], row.name)).is_sorted()
  for (name, plate, count) in expected {
    row = rows.first_where(each => each.name == name) else panic("the dish has a row")
    check_row(row, plate[2..], count)
  }
}
