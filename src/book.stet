// All that's remembered between runs. It's one file, so a run saves all of its work or none.
import bytes { Bytes }
import error
import io
import ./catalog { Catalog }

pub data Book { catalog: Catalog = Catalog.new() }

pub Book is Bytes { is_saved = true }

// Applies the change and saves the book, while other runs wait. If the change fails, nothing is
// saved.
pub fn change<E>(folder: Path, apply: fn(edit Book) fails E) {
  io.make_folders(folder)
  _lock = io.lock("{folder}/")
  var book = load(folder) else Book {}
  apply(edit book)
  io.save("{folder}/book", bytes.encode(book))
}

// Returns none if nothing has been saved yet.
fn load(folder: Path) -> Book? {
  contents = io.read("{folder}/book") catch io.Error { reason: :missing, .. } { return none }
  bytes.try_decode<Book>(contents)
    else fail error.other("the book in {folder} is damaged, or is from a newer version")
}
