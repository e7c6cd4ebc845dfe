// The command line. Each command changes or reads the book, and returns what to print.
import cli
import error
import io
import system
import time { Date }
import zone
import ./answers { Outcome }
import ./book { Book }
import ./calls
import ./report
import ./sheets

const stale_orders_days = 7

// A run saves once at most, so it can't save half of its work, and it changes files in no other
// way.
claim before io.save(_, _) { not io.save called }
claim never uses files except [files.read, io.make_folders, io.lock, io.save]
claim never uses io.save except [book.change]

// Finds the salons that have quietly stopped reordering, and lists who should call them.
data Options {
  folder: cli.File?,  // where everything is remembered (default: overdue-data)
  today: Date?,       // act as if it were this day, as in 2027-01-04
  command: Command,
}

type Command =
  // add or update products, from the columns sku, family, pack_size, unit and replaced_by
  | products(file: cli.File)
  // add or update salons, from the columns salon, name, rep and phone
  | salons(file: cli.File)
  // absorb exports, from the columns order, line, date, salon, sku, quantity and price
  | orders(files: Files, Importing)
  // print this week's call lists, and remember who is on them
  | calls(Calling)
  // record a call: no-answer, will-order, stocked, switched, stopped, do-not-call or call-again
  | answer(salon: Text, outcome: Outcome, calls.Details)
  // rank the salons that need a call by their likely lost sales, without saving anything
  | lapsed
  // show what has been learned about one salon
  | show(salon: Text)

type Files = List<cli.File> where it.size > 0

data Importing {
  amend: Bool,  // let a line take the place of an earlier one that differs
}

Importing is cli.Cli

data Calling {
  rep: Text?,           // only this representative's list
  size: ListSize = 10,  // how many salons a list may have
}

type ListSize = Int where it >= 1

Calling is cli.Cli { rep as "--rep NAME" }

Options is cli.Cli {
  folder as "--data FOLDER", today as "--today DATE", command as "COMMAND"
}

fn main() -> u8 {
  options = cli.read<Options>("overdue") catch e { return cli.report(e) }
  output = run(options) catch e { return io.report(1, "overdue: {e}") }
  io.with_stdout(add => add(output)) catch e {
    return io.report(3, "overdue: the work is saved, but its output was lost: {e}")
  }

  0
}

fn run(options: Options) -> Text {
  // A command that's refused saves nothing. If the save itself fails, it may have happened.
  claim if fails { io.save never called or io.save failed }

  folder: Path = options.folder?.path() else "overdue-data"
  match options.command {
    :products(file) => import_products(folder, file)
    :salons(file) => import_salons(folder, file)
    :orders(files, importing) => import_orders(folder, files, importing.amend)
    :calls(calling) => issue_calls(folder, calling, options.date())
    :answer(salon, outcome, details) =>
      record_answer(folder, salon, outcome, details, options.date())
    :lapsed => lapsed(folder, options.date())
    :show(salon) => show(folder, salon, options.date())
  }
}

fn Options.date(self) -> Date {
  @today else zone.local(system.time_zone()).to_local(Clock.now()).date
}

fn import_products(folder: Path, file: cli.File) -> Text {
  products = read_sheet(file, sheets.products)
  var total = 0
  book.change(folder, (edit saved) => {
    saved.catalog.update(products)
    total = saved.catalog.size()
  })

  "Read {products.size.with_noun("product")}. The catalog has {total.with_commas()}.\n"
}

fn import_salons(folder: Path, file: cli.File) -> Text {
  var count = 0, total = 0
  book.change(folder, (edit saved) => {
    var codes = saved.salon_codes()
    salons = read_sheet(file, text => sheets.salon_details(text, edit codes))
    for code, salon in salons { saved.salons[code] = salon }
    count = salons.size
    total = saved.salons.size
  })

  "Read {count.with_noun("salon")}. The directory has {total.with_commas()}.\n"
}

fn import_orders(folder: Path, files: [cli.File], may_amend: Bool) -> Text {
  var output = ""
  book.change(folder, (edit saved) => {
    var codes = saved.salon_codes()
    for file in files {
      export = read_sheet(file, text => sheets.order_lines(text, edit codes))
      tally = saved.absorb(export, may_amend) catch e { fail in_file(file, "{e}") }
      output.add("{file.text()}: {tally.added.with_noun("new line")}, ")
      output.add("{tally.already_known.with_commas()} already known, ")
      output.add("{tally.amended.with_commas()} amended.\n")
    }
  })

  output
}

// The lists are saved before anyone sees them, so a crash can't put a salon on a second one.
fn issue_calls(folder: Path, calling: Calling, today: Date) -> Text {
  var output = ""
  book.change_existing(folder, (edit saved) => {
    lists = calls.issue(edit saved, calling.rep, calling.size, today)
    warn_if_stale(saved, today)
    output = report.call_lists(saved, lists, today)
  })

  output
}

fn record_answer(
  folder: Path,
  salon: Str,
  outcome: Outcome,
  details: calls.Details,
  today: Date,
) -> Text {
  var output = ""
  book.change_existing(folder, (edit saved) => {
    code = saved.code_of(salon)
    answer = calls.record(edit saved, code, outcome, details, today)
    output = report.recorded(saved, code, answer)
  })

  output
}

fn lapsed(folder: Path, today: Date) -> Text {
  saved = book.open(folder)
  warn_if_stale(saved, today)
  report.ranking(saved, saved.leads(today))
}

// If the exports stop coming, every salon soon looks as if it has lapsed.
fn warn_if_stale(saved: Book, today: Date) {
  if saved.orders_known_until(today) is some(newest)
      and time.days_between(newest, today) > stale_orders_days {
    Log.line("overdue: warning: the newest order is from {newest}, so is an export missing?")
  }
}

fn show(folder: Path, salon: Str, today: Date) -> Text {
  saved = book.open(folder)
  code = saved.code_of(salon)
  saved.check_salon(code)
  report.salon(saved, code, today)
}

fn read_sheet<T: Owned, E: Shown>(file: cli.File, parse: fn(Str) -> T fails E) -> T {
  text = io.read_text(file.path())
  parse(text) catch e { fail in_file(file, "{e}") }
}

fn in_file(file: cli.File, problem: Str) -> error.Error {
  error.other(system.unquoted_line("{file.text()}: {problem}"))
}
