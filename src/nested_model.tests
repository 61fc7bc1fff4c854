// Checks the printed report of generated kitchens with preparations inside preparations. The model
// works in ounces and floating point, a whole path at a time, and shares no code with the program.
import server/scenarios { CommandResult }
import ./model_math { Percent, Price, average_effects, cost, is_near }
import ./period_files { Files, dollars, run }
import ./printed { after_plate_rows, entry, plate_cents }

// A fluid ounce of anything weighs two ounces.
table Unit | text: Str | is_weight: Bool | ounces: Int {
  ounce    | "oz"      | true            | 1
  pound    | "lb"      | true            | 16
  fluid    | "fl oz"   | false           | 2
  cup      | "cups"    | false           | 16
}

// The first three may be made, each from those after it. They're not in alphabetical order.
const names: List<Text> = ["Sauce", "Glaze", "Stock", "Wine", "Bones"]
const by_name: List<Id> = [4, 1, 0, 2, 3]

type Id = Int where 0 <= it < 5
type Prep = Int where 0 <= it < 3
type Count = Int where 0 <= it <= 4
type Multiple = Int where 1 <= it <= 4

data Amount { count: Count, unit: Unit }

// A batch that's potted makes 1 pot, and a conversion gives its size.
data Batch { count: Multiple, unit: Unit, recipe: [Amount; 5], scale: Multiple, is_potted: Bool }

data Purchase { cents: Price, percent: Percent }
data Period { plate: [Amount; 5], batches: [Batch; 3], purchases: [Purchase; 5], bought: Prep? }

type Edit =
  | price(Id, Price)
  | percent(Id, Percent)
  | portion(Id, Amount)
  | amount(Prep, Id, Amount)
  | makes(Prep, Multiple, Unit)
  | scale(Prep, Multiple)
  | potted(Prep, Bool)
  | bought(Prep?)

type Edits = List<Edit> where it.size <= 10

fn Period.with_edits(self, edits: [Edit]) -> Period {
  var period = self
  for change in edits {
    match change {
      :price(id, cents) => period.purchases[id].cents = cents
      :percent(id, percent) => period.purchases[id].percent = percent
      :portion(id, amount) => period.plate[id] = amount
      :amount(prep, id, amount) => period.batches[prep].recipe[id] = amount
      :makes(prep, count, unit) => period.batches[prep] = Batch {
        ..period.batches[prep],
        count,
        unit,
      }
      :scale(prep, scale) => period.batches[prep].scale = scale
      :potted(prep, is_potted) => period.batches[prep].is_potted = is_potted
      :bought(prep) => period.bought = prep
    }
  }

  period
}

// The ounces of each thing in the recipe for a batch, or for the plate if there's no batch.
fn Period.ounces(self, prep: Id?, id: Id) -> Int {
  outer = prep else return @plate[id].count * @plate[id].unit.ounces
  amount = @batches[outer].recipe[id]
  if id <= outer { 0 } else { amount.count * amount.unit.ounces * @batches[outer].scale }
}

fn Period.makes(self, prep: Id) -> Int {
  @batches[prep].count * @batches[prep].unit.ounces * @batches[prep].scale
}

fn Period.is_made(self, id: Id) -> Bool {
  id < 3 and @bought != id and by_name.any(inner => @ounces(id, inner) > 0)
}

fn Period.files(self) -> Files {
  var files = Files { menu: "Dish,50", recipes: "Dish,Water,1 oz", prices: "Water,0,oz," }
  for id, name in names {
    files.conversions.add(";{name},1 fl oz,2 oz")
    files.recipes.add(";Dish,{name},{@plate[id].count} {@plate[id].unit.text}")
    if not @is_made(id) {
      files.prices.add(";{name},{dollars(@purchases[id].cents)},lb,{@purchases[id].percent}%")
      continue
    }

    batch = @batches[id]
    size = "{batch.count * batch.scale} {batch.unit.text}"
    files.preps.add(";{name},{if batch.is_potted { "1 pot" } else { size }}")
    if batch.is_potted { files.conversions.add(";{name},pot,{size}") }
    for inner in id + 1..5 {
      amount = batch.recipe[inner]
      files.recipes.add(";{name},{names[inner]},{amount.count * batch.scale} {amount.unit.text}")
    }
  }

  files
}

// The price of an ounce in cents, and the yield.
fn Period.supply(self, id: Id) -> (F64, F64) {
  if not @is_made(id) {
    return (F64(@purchases[id].cents) / 16.0, F64(@purchases[id].percent) / 100.0)
  }

  var total = 0.0
  for inner in id + 1..5 {
    (price, usable) = @supply(inner)
    total += cost([price, usable, F64(@ounces(id, inner))])
  }

  (total / F64(@makes(id)), 1.0)
}

// Each way to the plate, starting there. It ends at something that's bought, added or dropped.
fn paths(a: Period, b: Period, start: [Id]) -> List<List<Id>> {
  by_name.flat_map(id => {
    (was, now) = (a.ounces(start.last(), id) > 0, b.ounces(start.last(), id) > 0)
    if was and now and a.is_made(id) and b.is_made(id) { return paths(a, b, start + [id]) }
    if was or now { [start + [id]] } else { [] }
  })
}

fn is_resized(a: Period, b: Period, prep: Id) -> Bool {
  a.makes(prep) != b.makes(prep) or a.batches[prep].measure() != b.batches[prep].measure()
}

fn Batch.measure(self) -> Text {
  if @is_potted { "pot" } else if @unit.is_weight { "weight" } else { "volume" }
}

// The price, the yield and the portion of what's at the end of the path.
fn Period.factors(self, other: Period, path: [Id]) -> [F64; 3] {
  var (price, usable) = @supply(path[path.size - 1])
  var portion = F64(@ounces(none, path[0]))
  for i in 1..path.size {
    per_unit = F64(@ounces(path[i - 1], path[i])) / F64(@makes(path[i - 1]))
    if is_resized(self, other, path[i - 1]) and per_unit > 0.0 {
      usable /= per_unit
    } else {
      portion *= per_unit
    }
  }

  [price, usable, portion]
}

fn effects(a: Period, b: Period, path: [Id]) -> [F64; 3] {
  (was, now) = (a.factors(b, path), b.factors(a, path))
  is_kept = was[2] > 0.0 and now[2] > 0.0
  if is_kept { average_effects(was, now) } else { [0.0, 0.0, cost(was) - cost(now)] }
}

// The name of the line in --detail that has this path's part of an effect.
fn label(path: [Id], factor: Int) -> Text {
  if factor == 0 { path.reversed().map(id => names[id]).join(" in ") } else { names[path[0]] }
}

const effect_titles: List<Text> = ["Supplier price", "Yield", "Portion"]

fn row_in(outcome: CommandResult) -> List<Int> {
  plate_cents(outcome, "Dish") else panic("the dish is explained")
}

test "each figure of --detail matches the model" (a: Period, edits: Edits) with scenarios {
  b = a.with_edits(edits)
  report = run(a.files(), b.files(), "--detail")
  expect report.exit_code == 0
  all = paths(a, b, [])
  lines = after_plate_rows(report)
  row = row_in(report)
  expect is_near(5000 - row[0], all.map(path => cost(a.factors(b, path))), 0.5)
  expect is_near(5000 - row[1], all.map(path => cost(b.factors(a, path))), 0.5)
  expect row[2] == row[1] - row[0] and row[2] == row[3..].sum()

  var at = 1  // The first line names the dish.
  for factor, title in effect_titles {
    expect is_near(row[3 + factor], all.map(path => effects(a, b, path)[factor]), 1.0)
    if (lines.get(at) else "").starts_with("  {title}") {
      expect entry(lines[at], "  {title}").0 == row[3 + factor]
      at += 1
    }

    var sum = 0
    for name in Set.of(all.map(path => label(path, factor))) {
      parts =
        all.filter(path => label(path, factor) == name).map(path => effects(a, b, path)[factor])
      if not (lines.get(at) else "").starts_with("    {name}  ") {
        expect parts.all(part => part.abs() < 1e-4)
        continue
      }

      (figure, story) = entry(lines[at], "    {name}")
      expect is_near(figure, parts, 1.0) and story != ""
      sum += figure
      at += 1
    }

    expect sum == row[3 + factor]
  }

  expect at >= lines.size
}

// The tests below don't use the model's arithmetic, so they'd catch a mistake that it shares.

// Recipe lines that put `above` ÷ `below` ounces of this on the plate, using only what's bought.
fn Period.written_out(self, id: Id, above: Int, below: Int) -> Text {
  if not @is_made(id) {
    return ";Dish,{names[id]},{above / below} {above % below}/{below} oz"
  }

  var lines = ""
  for inner in id + 1..5 {
    lines.add(@written_out(inner, above * @ounces(id, inner), below * @makes(id)))
  }

  lines
}

fn Period.without_preparations(self) -> Files {
  lines = by_name.map(id => @written_out(id, @ounces(none, id), 1))
  Files { ..@files(), preps: "", recipes: "Dish,Water,1 oz{lines.join("")}" }
}

test "a margin is what it would be with each bought share on the dish's own recipe" (
  a: Period,
  edits: Edits,
) with scenarios {
  b = a.with_edits(edits)
  nested = row_in(run(a.files(), b.files()))
  flat = row_in(run(a.without_preparations(), b.without_preparations()))
  expect nested[..3] == flat[..3]
}

test "scaling a batch changes nothing in the report, whatever else has changed" (
  a: Period,
  edits: Edits,
  prep: Prep,
  scale: Multiple,
) with scenarios {
  var b = a.with_edits(edits)
  b.batches[prep] = a.batches[prep]
  scaled = b.with_edits([:scale(prep, scale)])

  // If it's bought in the earlier period, --detail rightly quotes the later batch's size.
  options = if a.is_made(prep) { "--detail" } else { "" }
  var reports = [run(a.files(), scaled.files(), options), run(a.files(), b.files(), options)]

  // A pot that keeps its size is compared by weight, and a scaled one may be by volume. So in the
  // quote of another change, the density can stand beside a different amount.
  if a.batches[prep].is_potted {
    for edit report in reports {
      report.stdout = report.stdout.replace(" (1 fl oz = 2 oz)", "")
    }
  }

  expect reports[0] == reports[1]
}

test "one change inside a batch gets all the blame, and never points the wrong way" (
  a: Period,
  id: Id,
  prep: Prep,
  factor: Prep,
) with scenarios {
  var before = a
  before.purchases[id].percent = 100
  before.batches[prep].count = 4
  before.batches[prep].recipe[id].count = 1
  worse: List<Edit> = match factor {
    0 => [:price(id, 30_000)]
    1 => [:percent(id, 50), :makes(prep, 3, a.batches[prep].unit)]
    else => [:amount(prep, id, Amount { ..a.batches[prep].recipe[id], count: 2 })]
  }

  row = row_in(run(before.files(), before.with_edits(worse).files()))
  expect row[2] <= 0
  for i in 0..4 {
    expect row[3 + i] == if i == factor { row[2] } else { 0 }
  }
}
