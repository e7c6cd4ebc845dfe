// The products, their pack sizes, and which has replaced which.
import bytes { Bytes }
import system

pub type Measure = Decimal(3)
pub type PackSize = Measure where 0 < it <= 1_000_000, "must be above 0, and at most 1,000,000"

pub data Product {
  family: Text?,  // It's none for what isn't tracked, such as freight.
  pack_size: PackSize,
  unit: Text,
  replaced_by: Text?,
}

// Products are never removed, since old order lines still name them.
pub type Catalog { products: Map<Text, Product> = Map() }

pub Catalog is Bytes

pub type Problem =
  | unknown_replacement(sku: Text, replacement: Text)
  | replacement_loop(sku: Text)
  | mixed_units(family: Text, first_sku: Text, second_sku: Text)
  | split_family(family: Text, whereabouts: LogLine)
  | untracked_family(family: Text, whereabouts: LogLine)

Problem is Shown {
  fn text(self) -> LogLine {
    match self {
      :unknown_replacement(sku, replacement) =>
        "product {sku} is replaced by {replacement}, which isn't in the catalog"
      :replacement_loop(sku) => "the replacements of product {sku} go around in a loop"
      :mixed_units(family, first, second) =>
        "products {first} and {second} both count as {family}, so they need the same unit"
      :split_family(family, whereabouts) => "the family {family} would be split, with {whereabouts}. Replace the rest too, or correct the families"
      :untracked_family(family, whereabouts) => "the family {family} wouldn't be tracked, with {whereabouts}. Give the replacement a family, or correct the families"
    }
  }
}

pub fn Catalog.new() -> Catalog { Catalog {} }

pub fn Catalog.size(self) -> Int { @products.size }

pub fn Catalog.get(self, sku: Str) -> read Product? { @products.get(sku) }

// Returns the products that have taken another's place.
pub fn Catalog.replacements(self) -> Set<Text> {
  claim every sku: Text {
    result.has(sku) == any _, product in @products { product.replaced_by == sku }
  }

  Set.of(@products.filter_map((_, product) => product.replaced_by))
}

// Adds the products, in place of any with the same codes. If it fails, nothing changes.
pub fn Catalog.update(edit self, products: Map<Text, Product>) {
  claim if succeeds { @keeps_families_whole() }

  var next = copy self
  for sku, product in products { next.products[sku] = product }
  next.check_replacements()
  next.check_units()
  next.check_families()
  @products = next.products
}

fn Catalog.check_replacements(self) {
  for sku, product in @products {
    if product.replaced_by is some(replacement) and not @products.has(replacement) {
      fail Problem.unknown_replacement(sku, replacement)
    }

    if @newest(sku) is none { fail Problem.replacement_loop(sku) }
  }
}

// A family's pack sizes are added up, so they have to measure the same thing.
fn Catalog.check_units(self) {
  var first_skus = Map<Text, Text>()
  for sku, product in @products {
    family = @family_of(sku) else continue
    first = first_skus.get_or_insert(family, sku)
    if @products[first].unit != product.unit { fail Problem.mixed_units(family, first, sku) }
  }
}

// A salon that moves between the two parts of a split family would seem to have lapsed. A book from
// an earlier release may have one, so this is checked on an import, and isn't a rule of the type.
fn Catalog.check_families(self) {
  claim succeeds == @keeps_families_whole()

  var counted_as = Map<Text, Text>()
  for sku, product in @products {
    invariant every seen, each in @products {
      if not _rest.has(seen) and each.family is some(own) {
        counted_as.has(own) and counted_as.get(own) == @family_of(seen)
      }
    }

    invariant every own, toward in counted_as {
      any seen, each in @products { each.family == own and @family_of(seen) == toward }
    }

    family = product.family else continue
    counted = @family_of(sku) else fail @problem_with(family)
    if counted_as.get_or_insert(family, counted) != counted { fail @problem_with(family) }
  }
}

// Says where each product of a family that's split or untracked would go.
fn Catalog.problem_with(self, family: Str) -> Problem {
  skus = @products.keys().filter(sku => @products[sku].family == family)
  sides = skus.group_by(sku => @family_of(sku)).map((counted, side) => {
    "{side.map(sku => @with_replacement(sku)).join(", ")} in {counted else "no family"}"
  })

  whereabouts = system.unquoted_line(sides.join(", and "))
  if sides.size > 1 {
    :split_family(family, whereabouts)
  } else {
    :untracked_family(family, whereabouts)
  }
}

fn Catalog.with_replacement(self, sku: Str) -> Text {
  if @newest(sku) is some(newest) and newest != sku { "{sku} (replaced by {newest})" } else { sku }
}

// Whatever has been replaced, each family is still tracked, and its products count together.
spec fn Catalog.keeps_families_whole(self) -> Bool {
  every sku, product in @products {
    product.family is none
      or (@family_of(sku) is not none and every other_sku, other in @products {
        other.family != product.family or @family_of(other_sku) == @family_of(sku)
      })
  }
}

// Returns the family that a purchase counts toward, which is that of the product's newest
// replacement. Returns none if that isn't tracked.
pub fn Catalog.family_of(self, sku: Str) -> Text? {
  newest = @newest(sku) else panic("`update` refuses a loop of replacements")
  @products[newest].family
}

// Follows the replacements to their end. Returns none if they go around in a loop.
fn Catalog.newest(self, sku: Str) -> Text? {
  claim if result is some(found) { found == @after(sku, @products.size) and @is_current(found) }

  var current: Text = sku
  for step in 0..=@products.size {
    invariant @after(sku, @products.size) == @after(current, @products.size - step)

    current = @products.get(current)?.replaced_by else return current
  }

  none
}

// The product that's reached by following at most this many replacements.
spec fn Catalog.after(self, sku: Str, steps: Int) -> Str {
  if steps > 0 and @products.get(sku)?.replaced_by is some(next) {
    @after(next, steps - 1)
  } else {
    sku
  }
}

spec fn Catalog.is_current(self, sku: Str) -> Bool { @products.get(sku)?.replaced_by is none }

proof fn replacements_stay_ended(catalog: Catalog, sku: Str, steps: Int) {
  require steps >= 0, catalog.is_current(catalog.after(sku, steps))

  claim catalog.after(sku, steps + 1) == catalog.after(sku, steps)

  if steps > 0 and catalog.products.get(sku)?.replaced_by is some(next) {
    replacements_stay_ended(catalog, next, steps - 1)
  }
}

// A product and its replacement always count toward the same family.
pub proof fn replacement_continues_the_family(catalog: Catalog, sku: Str, replacement: Str) {
  require catalog.get(sku)?.replaced_by == replacement

  claim if catalog.family_of(sku) returns family
      and catalog.family_of(replacement) returns continued {
    family == continued
  }

  spec steps = catalog.products.size - 1
  if catalog.is_current(catalog.after(replacement, steps)) {
    replacements_stay_ended(catalog, replacement, steps)
  }
}
