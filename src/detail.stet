// Writes what --detail adds: the ingredients behind each of a dish's effects.
import unicode
import ./batches { BatchSize, Batches, OpenBatch, Visit }
import ./cents { signed_text }
import ./change { Change }
import ./comparison { Breakdown }
import ./costing { History, Usage }
import ./effects { Effect }
import ./fraction { Fraction }
import ./period { Key }
import ./units { Measure }

table Factor | title: Str {
  price      | "Supplier price"
  trim_yield | "Yield"
  portion    | "Portion"
}

// Lists all that changed, even by less than a cent. Returns "" if nothing did.
pub fn write(name: Str, breakdown: Breakdown) -> Text {
  found = breakdown.explanation
  var rows = effect_rows(:price, found.supplier_price, breakdown)
    + effect_rows(:trim_yield, found.trim_yield, breakdown)
    + effect_rows(:portion, found.portion, breakdown)
  if not found.selling_price.is_zero() {
    price = breakdown.selling_price
    story = "{cents.text(price.before)} -> {cents.text(price.after)}"
    rows.push(["  Selling price", signed_text(found.selling_price), story])
  }

  if rows.is_empty() { return "" }
  rows.insert(0, [name, signed_text(found.change())])
  unicode.format_table(rows, [:left, :right])
}

fn effect_rows(factor: Factor, effect: Effect, breakdown: Breakdown) -> List<List<Text>> {
  var rows = List<List<Text>>()
  for i, line in factor.lines(breakdown.batches.value, breakdown.histories) {
    changed = line else continue
    rows.push(["    {changed.name}", signed_text(effect.parts[i]), changed.story])
  }

  if not rows.is_empty() {
    rows.insert(0, ["  {factor.title}", signed_text(effect.total)])
  }

  rows
}

data Line { name: Text, story: Text }

// Returns a line for each of the effect's parts, or none for one that didn't change.
fn Factor.lines(self, batches: Batches, histories: [History]) -> List<Line?> {
  if self == :price { return price_lines(batches, histories, "") }
  histories.map(history => {
    story = @quotes(batches, history).join("; ")
    if story.is_empty() { none } else { Line { name: history.name(), story } }
  })
}

// There's one for each route. `place` says which batch the ingredients are in, as in
// " in Stock in Demi-glace".
fn price_lines(batches: Batches, histories: [History], place: Str) -> List<Line?> {
  var lines = List<Line?>()
  for history in histories {
    name = "{history.name()}{place}"
    if batches.open(history) is some(batch) {
      lines += price_lines(batches, batch.ingredients, " in {name}")
    } else if Factor.price.has_changed(history) {
      lines.push(Line { name, story: Factor.price.story(history) })
    } else {
      lines.push(none)
    }
  }

  lines
}

// Quotes each change behind an ingredient's yield or portion effect once, from the plate inward.
fn Factor.quotes(self, batches: Batches, served: History) -> List<Text> {
  var quotes = Set<Text>(), retrimmed = Set<Key>()
  if @has_changed(served) { quotes.add(@story(served)) }
  for visit in batches.visits(served) {
    for cause in @causes(batches, visit.batch) {
      // Something has the same trim in every batch that it's in.
      if cause is :trim(:kept(usage, _)) and not retrimmed.add(usage.after.key) { continue }
      quotes.add(cause.quote(visit))
    }
  }

  quotes.keys()
}

// A change in one batch: to how much it makes, or to an ingredient's amount or trim.
type Cause = size | amount(read History) | trim(read History)

// The changes in this batch that are blamed on this factor.
fn Factor.causes(self, batches: Batches, batch: OpenBatch) -> List<Cause> {
  shifted = batch.ingredients.map(inner => @is_shifted(batches, batch.size, inner))
  var causes = List<Cause>()
  if batch.size.is_resized and shifted.has(true) { causes.push(:size) }
  for i, inner in batch.ingredients {
    if inner is :kept(_, _) {
      if shifted[i] and Factor.portion.has_changed(inner) { causes.push(:amount(inner)) }
      if self == :trim_yield and @has_changed(inner) { causes.push(:trim(inner)) }
    } else if self == :portion {
      causes.push(:amount(inner))
    }
  }

  causes
}

// More or less of this ingredient goes into each unit made, and that's blamed on this factor.
fn Factor.is_shifted(self, batches: Batches, size: BatchSize, inner: History) -> Bool {
  :kept(usage, _) = inner else return false
  is_blamed = match self {
    :price => false
    :trim_yield => size.is_resized and batches.has_kept_route(usage.after.key)
    :portion => not size.is_resized
  }

  is_blamed and differs(size.per_unit(inner.factors().portion))
}

// The preparation on the plate goes unnamed, since its line already names it.
fn Cause.quote(self, visit: Visit) -> Text {
  prep = visit.prep.after.name
  (owner, place) = if visit.is_on_plate { ("", "") } else { ("{prep} ", " in {prep}") }
  match self {
    :size => "{owner}makes {size_story(visit.prep, visit.measure)}"
    :amount(inner) => "{inner.name()}{place} {Factor.portion.story(inner)}"
    :trim(inner) => "{inner.name()}{place} {Factor.trim_yield.story(inner)}"
  }
}

// After a move to another measure, the conversions would differ without being the cause.
fn size_story(usage: Change<Usage>, measure: Measure) -> Text {
  makes = usage.map(each => each.supply.per)
  is_moved = makes.before.measure != makes.after.measure
  links = usage.map(each => if is_moved { List<Text>() } else { each.price_links(measure) })
  from_to(makes.map(each => each.written), links)
}

fn Factor.has_changed(self, history: History) -> Bool { differs(@values(history)) }
fn differs(values: Change<Fraction>) -> Bool { not values.before.equals(values.after) }

fn Factor.values(self, history: History) -> Change<Fraction> {
  factors = history.factors()
  match self {
    :price => factors.price
    :trim_yield => factors.bought_per_served
    :portion => factors.portion
  }
}

fn Factor.story(self, history: History) -> Text {
  match history {
    :added(usage) => "added, {@written(usage)}"
    :dropped(usage) => "dropped, was {@written(usage)}"
    :kept(usage, measure) => {
      links = match self {
        :price => usage.map(each => each.price_links(measure))
        :trim_yield => usage.map(_ => List<Text>())
        :portion => usage.map(each => each.portion_links(measure))
      }

      from_to(usage.map(each => @written(each)), links)
    }
  }
}

// Conversions are only mentioned if they differ, since they may then be the cause.
fn from_to(written: Change<Text>, links: Change<List<Text>>) -> Text {
  notes = links.map(each => {
    if each.is_empty() or links.before == links.after { "" } else { " ({each.join(", ")})" }
  })

  "{written.before}{notes.before} -> {written.after}{notes.after}"
}

fn Factor.written(self, usage: Usage) -> Text {
  match self {
    :price => "{usage.supply.written_price} per {usage.supply.per.written}"
    :trim_yield => usage.supply.written_yield
    :portion => usage.portions.map(portion => portion.written).join(" + ")
  }
}
