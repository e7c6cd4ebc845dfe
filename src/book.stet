// All that's remembered between runs. It's one file, so a run saves all of its work or none.
import bytes { Bytes }
import crc
import error
import io
import time { Date }
import ./answers { Answers }
import ./call_lists { CallLists }
import ./catalog { Catalog }
import ./leads { Lead }
import ./orders { Line, LineId, Orders }
import ./salon_codes { SalonCodes }
import ./salons { Salon }
import ./supplies { Supply }

pub data Book {
  catalog: Catalog = Catalog.new(),
  orders: Orders = Orders.new(),
  salons: Map<Text, Salon> = Map(),
  call_lists: CallLists = CallLists.new(),
  answers: Answers = Answers.new(),
}

pub Book is Bytes { is_saved = true }

// How many of an export's lines were new, were known already, or took the place of earlier ones.
pub data Tally { added: Int = 0, already_known: Int = 0, amended: Int = 0 }

// A product that isn't in the catalog may be a replacement, and leaving out its lines would make
// the switch look like a lapse. So the export is refused.
pub fn Book.absorb(edit self, export: Map<LineId, Line>, may_amend: Bool) -> Tally {
  // Each line of the export is stored under its own id, and all the others stay as they were.
  claim if succeeds {
    every id: LineId {
      @orders.lines.get(id) == (export.get(id) else (old @orders).lines.get(id))
    }
  }

  claim identical(self, Book { ..old self, orders: @orders })

  unknown = Set.of(export.filter_map((_, line) => {
    if @catalog.get(line.sku) is none { line.sku } else { none }
  }))

  if not unknown.is_empty() {
    fail error.other(
      "add these products to the catalog first: {unknown.keys().sorted().join(", ")}"
    )
  }

  var tally = Tally {}
  for id, line in export {
    match @orders.absorb(id, line, may_amend) {
      :added => tally.added += 1
      :already_known => tally.already_known += 1
      :amended => tally.amended += 1
    }
  }

  tally
}

// A salon may have orders before anyone has given its details.
pub fn Book.salon(self, code: Str) -> Salon { @salons.get(code) else Salon {} }

// A salon keeps its lists and answers, and so its code, even if all of its lines are amended away.
pub fn Book.salon_codes(self) -> SalonCodes {
  claim every _, line in @orders.lines { result.has(line.salon) }
  claim every code in @salons.keys() + @call_lists.salons() + @answers.salons() { result.has(code) }

  var codes = SalonCodes.new()
  for _, line in @orders.lines { codes.add_existing(line.salon) }
  for code in @salons.keys() + @call_lists.salons() + @answers.salons() { codes.add_existing(code) }
  codes
}

// Returns the book's own spelling of a code from the command line.
pub fn Book.code_of(self, written: Str) -> Text {
  var codes = @salon_codes()
  codes.resolve(written)
}

pub fn Book.check_salon(self, code: Str) {
  if not @salons.has(code) and not @orders.lines.any((_, line) => line.salon == code) {
    fail error.other("no salon has the code {code}")
  }
}

pub fn Book.supplies_of(self, code: Str, today: Date) -> List<Supply> {
  supplies.by_salon(@catalog, @orders, today, salon => salon == code).get(code) else []
}

pub fn Book.supplies(self, today: Date) -> Map<Text, List<Supply>> {
  supplies.by_salon(@catalog, @orders, today, _ => true)
}

pub fn Book.leads(self, today: Date) -> List<Lead> {
  claim leads.is_ranking_of(result, @supplies(today), @answers, today)

  leads.ranked(@supplies(today), @answers, today)
}

// Returns the date of the newest order line, up to today.
pub fn Book.orders_known_until(self, today: Date) -> Date? {
  @orders.lines.filter_map((_, line) => if line.date <= today { line.date } else { none }).max()
}

pub fn open(folder: Path) -> Book { load(folder) else fail nothing_imported(folder) }

// Like `change`, but a mistyped folder is refused, and doesn't start a new book.
pub fn change_existing<E>(folder: Path, apply: fn(edit Book) fails E) {
  if not io.exists("{folder}/book") { fail nothing_imported(folder) }
  change(folder, apply)
}

fn nothing_imported(folder: Path) -> error.Error {
  error.other("nothing has been imported into {folder} yet")
}

// Applies the change and saves the book, while other runs wait. If the change fails, nothing is
// saved.
pub fn change<E>(folder: Path, apply: fn(edit Book) fails E) {
  // A book that can't be read is never replaced, and a failed save is never passed over.
  claim before load(_) { io.lock returned _ }
  claim before io.save(_, _) { load returned _ }
  claim if succeeds { io.save returned _ }

  io.make_folders(folder)
  _lock = io.lock("{folder}/")
  var book = load(folder) else Book {}
  apply(edit book)
  io.save("{folder}/book", encode(book))
}

// Returns none if nothing has been saved yet.
fn load(folder: Path) -> Book? {
  contents = io.read("{folder}/book") catch io.Error { reason: :missing, .. } { return none }
  decode(contents)
    else fail error.other("the book in {folder} is damaged, or is from a newer version")
}

// A damaged book may still decode, and give wrong lists, so it ends with a checksum.
fn encode(book: Book) -> List<u8> {
  var contents = bytes.encode(book)
  checksum = crc.crc32(0, contents)
  contents.put_be32(checksum)
  contents
}

fn decode(contents: [u8]) -> Book? {
  checksum = try contents.be32(contents.size - 4)
  encoded = contents[..contents.size - 4]
  if checksum != crc.crc32(0, encoded) { return none }
  bytes.try_decode<Book>(encoded)
}
