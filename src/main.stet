// dish-margin [--detail] BEFORE AFTER
//
// Reads two periods' files and prints the report. No other module touches a file or the terminal.
import cli
import io
import printf
import ./change { Change }
import ./comparison
import ./period { Key, Mistake, Period, Sheet }
import ./preps
import ./reading
import ./report
import ./stray_recipes

// Explains each dish's change in margin by supplier price, yield, portion and selling price.
//
// BEFORE and AFTER are folders, one for each period, that hold these files:
//   menu.csv         dish,price                   Rack of lamb,42.00
//   recipes.csv      dish,ingredient,portion      Rack of lamb,Lamb rack,8 oz
//   prices.csv       ingredient,price,per,yield   Lamb rack,216.00,case,75%
//   conversions.csv  ingredient,amount,equals     Lamb rack,1 case,12 lb
//   preps.csv        prep,makes                   Demi-glace,2 qt
//
// To keep a recipe that you're not selling, give the dish the price off in menu.csv.
// To see each change in dollars too, add a sold column to AFTER's menu.csv, with a count of plates.
data Options {
  before: cli.File,
  after: cli.File,
  detail: Bool,  // also list the ingredients behind each effect
}

Options is cli.Cli {
  before as "BEFORE", after as "AFTER", detail as "-d --detail"
}

// No ingredient is lost to a misspelled dish: there's no report while a recipe is for something
// that no menu.csv or preps.csv names.
claim before report.write(periods, _, _) {
  every dish: Key {
    if periods.before.recipes.has(dish) or periods.after.recipes.has(dish) {
      periods.before.is_dish_or_prep(dish) or periods.after.is_dish_or_prep(dish)
    }
  }
}

// Nor is one lost to a name that only the other period knows.
claim before report.write(periods, _, _) {
  stray_recipes.are_accounted_for(periods.before, periods.after)
    and stray_recipes.are_accounted_for(periods.after, periods.before)
}

const exit_flagged: u8 = 1
const exit_failed: u8 = 2

data Error { sheet: Sheet, message: Text }

fn errors_in(period: Period, sheet: Sheet, mistakes: [Mistake]) -> List<Error> {
  mistakes.map(each => Error {
    sheet,
    message: "{period.path_of(sheet)}:{each.line}: {each.message}",
  })
}

fn read_period(folder: cli.File, edit errors: List<Error>) -> Period {
  claim result.has_line_for_each_recipe()
  claim if errors.is_empty() { preps.are_neither_bought_nor_sold(result) }
  claim errors.size >= old errors.size

  var period = Period { name: folder.text() }
  for sheet in Sheet.all {
    text = io.read_text("{folder.path()}/{sheet.file_name}") catch e {
      if not (sheet.is_optional and e.reason is :missing) {
        errors.push(Error { sheet, message: "{e.unquoted()}" })
      }

      continue
    }

    mistakes = reading.load(edit period, sheet, text)
    errors += errors_in(period, sheet, mistakes)
  }

  errors += errors_in(period, :preps, preps.mistakes_in(period))
  period
}

fn main() -> u8 {
  options = cli.read<Options>("dish-margin") catch e { return cli.report(e) }
  var errors = List<Error>()
  var before = read_period(options.before, edit errors)
  var after = read_period(options.after, edit errors)

  // A menu or a preps.csv that wasn't read in full would make sound recipes look misspelled.
  if not errors.any(error => error.sheet is :menu | :preps) {
    errors += errors_in(before, :recipes, stray_recipes.mistakes_in(before, after))
    errors += errors_in(after, :recipes, stray_recipes.mistakes_in(after, before))
  }

  if not errors.is_empty() {
    for error in errors {
      io.print_error("dish-margin: {printf.replace_control_chars(error.message)}")
    }

    return exit_failed
  }

  preps.price_batches(edit before)
  preps.price_batches(edit after)
  periods = Change { before, after }
  dishes = comparison.compare(periods)
  io.with_stdout(add => add(report.write(periods, dishes, options.detail))) catch e {
    return io.report(exit_failed, "dish-margin: the report is incomplete: {e}")
  }

  if dishes.any(dish => dish.outcome is :flagged(_)) { exit_flagged } else { 0 }
}
