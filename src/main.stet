// The command line. Each command changes or reads the book, and returns what to print.
import cli
import error
import io
import system
import ./book
import ./sheets

// Finds the salons that have quietly stopped reordering, and lists who should call them.
data Options {
  folder: cli.File?,  // where everything is remembered (default: overdue-data)
  command: Command,
}

type Command =
  | products(file: cli.File)  // add or update products: sku, family, pack_size, unit, replaced_by

Options is cli.Cli { folder as "--data FOLDER", command as "COMMAND" }

fn main() -> u8 {
  options = cli.read<Options>("overdue") catch e { return cli.report(e) }
  output = run(options) catch e { return io.report(1, "overdue: {e}") }
  io.with_stdout(add => add(output)) catch e {
    return io.report(3, "overdue: the work is saved, but its output was lost: {e}")
  }

  0
}

fn run(options: Options) -> Text {
  folder: Path = options.folder?.path() else "overdue-data"
  match options.command {
    :products(file) => import_products(folder, file)
  }
}

fn import_products(folder: Path, file: cli.File) -> Text {
  products = read_sheet(file, sheets.products)
  var total = 0
  book.change(folder, (edit saved) => {
    saved.catalog.update(products)
    total = saved.catalog.size()
  })

  "Read {products.size.with_noun("product")}. The catalog has {total.with_commas()}.\n"
}

fn read_sheet<T: Owned, E: Shown>(file: cli.File, parse: fn(Str) -> T fails E) -> T {
  text = io.read_text(file.path())
  parse(text) catch e { fail error.other(system.unquoted_line("{file.text()}: {e}")) }
}
