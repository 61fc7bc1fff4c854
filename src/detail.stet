// Writes what --detail adds: the ingredients behind each of a dish's effects.
import unicode
import ./batches { BatchSize, Batches }
import ./cents { signed_text }
import ./change { Change }
import ./comparison { Breakdown }
import ./costing { History, Usage }
import ./effects { Effect }
import ./fraction { Fraction }
import ./period { Key }
import ./units { Measure }

table Factor | title: Str {
  price      | "Supplier price"
  trim_yield | "Yield"
  portion    | "Portion"
}

// Lists all that changed, even by less than a cent. Returns "" if nothing did.
pub fn write(name: Str, breakdown: Breakdown) -> Text {
  found = breakdown.explanation
  var rows = effect_rows(:price, found.supplier_price, breakdown)
    + effect_rows(:trim_yield, found.trim_yield, breakdown)
    + effect_rows(:portion, found.portion, breakdown)
  if not found.selling_price.is_zero() {
    price = breakdown.selling_price
    story = "{cents.text(price.before)} -> {cents.text(price.after)}"
    rows.push(["  Selling price", signed_text(found.selling_price), story])
  }

  if rows.is_empty() { return "" }
  rows.insert(0, [name, signed_text(found.change())])
  unicode.format_table(rows, [:left, :right])
}

fn effect_rows(factor: Factor, effect: Effect, breakdown: Breakdown) -> List<List<Text>> {
  var rows = List<List<Text>>()
  for i, line in factor.lines(breakdown.batches.value, breakdown.histories, "") {
    changed = line else continue
    rows.push(["    {changed.name}", signed_text(effect.parts[i]), changed.story])
  }

  if not rows.is_empty() {
    rows.insert(0, ["  {factor.title}", signed_text(effect.total)])
  }

  rows
}

data Line { name: Text, story: Text }

// Returns a line for each of the effect's parts, or none for one that didn't change. `place` says
// which batch the ingredients are in, as in " in Stock in Demi-glace".
fn Factor.lines(self, batches: Batches, histories: [History], place: Str) -> List<Line?> {
  var lines = List<Line?>()
  for history in histories {
    name = "{history.name()}{place}"
    if batches.behind(history) is some(batch) {
      if self == :price {
        size = BatchSize.of(history) else panic("a preparation with a batch is kept")
        lines += @lines(batches, batch.ingredients(size), " in {name}")
      } else {
        story = @quotes(batches, history).join("; ")
        lines.push(if story.is_empty() { none } else { Line { name, story } })
      }
    } else {
      lines.push(if @has_changed(history) { Line { name, story: @story(history) } } else { none })
    }
  }

  lines
}

// Quotes each change behind a preparation's yield or portion effect once, a level at a time.
fn Factor.quotes(self, batches: Batches, served: History) -> List<Text> {
  var quotes = Set<Text>(), seen = Set<(Key, Measure)>(), retrimmed = Set<Key>()
  if self == :portion and @has_changed(served) { quotes.add(@story(served)) }

  var waiting = Deque<History>()
  waiting.push_back(served)
  while waiting.pop_front() is some(prep) {
    batch = batches.behind(prep) else continue
    (:kept(usage, measure), some(size)) =
      (prep, BatchSize.of(prep)) else panic("a preparation with a batch is kept")
    (owner, place) = if seen.is_empty() {
      ("", "")
    } else {
      ("{prep.name()} ", " in {prep.name()}")
    }

    if not seen.add((usage.after.key, measure)) { continue }

    ingredients = batch.ingredients(size)
    shifted = ingredients.map(inner => @is_shifted(batches, size, inner))
    if shifted.has(true) and size.is_resized {
      quotes.add("{owner}makes {size_story(usage, measure)}")
    }

    for i, inner in ingredients {
      name = "{inner.name()}{place}"
      :kept(kept, _) = inner else {
        if self == :portion { quotes.add("{name} {@story(inner)}") }
        continue
      }

      if shifted[i] and Factor.portion.has_changed(inner) {
        quotes.add("{name} {Factor.portion.story(inner)}")
      }

      if self == :trim_yield and @has_changed(inner) and retrimmed.add(kept.after.key) {
        quotes.add("{name} {@story(inner)}")
      }

      waiting.push_back(inner)
    }
  }

  quotes.keys()
}

// More or less of this ingredient goes into each unit made, and that's blamed on this factor.
fn Factor.is_shifted(self, batches: Batches, size: BatchSize, inner: History) -> Bool {
  :kept(usage, _) = inner else return false
  is_blamed = match self {
    :price => false
    :trim_yield => size.is_resized and batches.has_kept_route(usage.after.key)
    :portion => not size.is_resized
  }

  is_blamed and differs(size.per_unit(inner.factors().portion))
}

// After a move to another measure, the conversions would differ without being the cause.
fn size_story(usage: Change<Usage>, measure: Measure) -> Text {
  makes = usage.map(each => each.supply.per)
  is_moved = makes.before.measure != makes.after.measure
  links = usage.map(each => if is_moved { List<Text>() } else { each.price_links(measure) })
  from_to(makes.map(each => each.written), links)
}

fn Factor.has_changed(self, history: History) -> Bool { differs(@values(history)) }
fn differs(values: Change<Fraction>) -> Bool { not values.before.equals(values.after) }

fn Factor.values(self, history: History) -> Change<Fraction> {
  factors = history.factors()
  match self {
    :price => factors.price
    :trim_yield => factors.bought_per_served
    :portion => factors.portion
  }
}

fn Factor.story(self, history: History) -> Text {
  match history {
    :added(usage) => "added, {@written(usage)}"
    :dropped(usage) => "dropped, was {@written(usage)}"
    :kept(usage, measure) => {
      links = match self {
        :price => usage.map(each => each.price_links(measure))
        :trim_yield => usage.map(_ => List<Text>())
        :portion => usage.map(each => each.portion_links(measure))
      }

      from_to(usage.map(each => @written(each)), links)
    }
  }
}

// Conversions are only mentioned if they differ, since they may then be the cause.
fn from_to(written: Change<Text>, links: Change<List<Text>>) -> Text {
  notes = links.map(each => {
    if each.is_empty() or links.before == links.after { "" } else { " ({each.join(", ")})" }
  })

  "{written.before}{notes.before} -> {written.after}{notes.after}"
}

fn Factor.written(self, usage: Usage) -> Text {
  match self {
    :price => "{usage.supply.written_price} per {usage.supply.per.written}"
    :trim_yield => usage.supply.written_yield
    :portion => usage.portions.map(portion => portion.written).join(" + ")
  }
}
