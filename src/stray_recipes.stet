// Decides which of a period's recipes belong in it, which takes both periods' files.
//
// A misspelled dish on one line of a recipe would otherwise lose that ingredient, and so would a
// line that was missed when its preparation was renamed.
import ./period { Key, Mistake, Period }

// What the name on a recipe is to its own period.
type Standing =
  | own             // This period's menu.csv or preps.csv has it.
  | other_dish      // Only the other period's menu.csv has it, so this one may have forgotten it.
  | made_elsewhere  // Only the other period makes it, but this one buys or uses it.
  | left_behind     // Only the other period makes it, and this one has no price or use for it.
  | unknown         // Neither period has it.

fn standing(period: Period, other: Period, name: Key) -> Standing {
  if period.is_dish_or_prep(name) { return :own }
  if other.is_dish(name) { return :other_dish }
  if not other.preps.has(name) { return :unknown }
  if buys_or_uses(period, name) { :made_elsewhere } else { :left_behind }
}

fn buys_or_uses(period: Period, name: Key) -> Bool {
  period.supplies.has(name) or period.recipes.any((_, recipe) => recipe.ingredients.has(name))
}

// Returns a mistake for each recipe line that no dish or preparation would pay for.
pub fn mistakes_in(period: Period, other: Period) -> List<Mistake> {
  claim result.is_empty() == every each in period.recipe_lines {
    period.is_dish_or_prep(each.dish)
      or other.is_dish(each.dish)
      or (other.preps.has(each.dish) and buys_or_uses(period, each.dish))
  }

  period.recipe_lines.filter_map(each => Mistake {
    line: each.line,
    message: "{each.name} {try standing(period, other, each.dish).fault()}",
  })
}

fn Standing.fault(self) -> Text? {
  match self {
    :own | :other_dish | :made_elsewhere => none
    :left_behind => "is only in the other period's preps.csv, and has no price or use in this one: "
      + "check its name, or add it to this period's preps.csv"
    :unknown => "is in neither period's menu.csv or preps.csv: "
      + "check its spelling, or add it to menu.csv with the price off"
  }
}

// Names the recipes whose dish is only in the other period's menu.csv. They aren't mistakes.
pub fn missing_from_menu(period: Period, other: Period) -> List<Text> {
  period.recipes.filter_map((key, recipe) => {
    if standing(period, other, key) == :other_dish { recipe.name } else { none }
  })
}

// Each recipe is for a dish in either menu.csv, or for something that this period makes, buys or
// uses.
pub spec fn are_accounted_for(period: Period, other: Period) -> Bool {
  every name: Key {
    if period.recipes.has(name) and not (period.is_dish(name) or other.is_dish(name)) {
      period.preps.has(name)
        or period.supplies.has(name)
        or any _, recipe in period.recipes { recipe.ingredients.has(name) }
    }
  }
}
