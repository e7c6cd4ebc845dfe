fn product(family: Text?, replaced_by: Text? = none, unit: Str = "ml") -> Product {
  Product { family, pack_size: 60, unit, replaced_by }
}

fn catalog_of(products: [(Text, Product)]) -> Catalog {
  var catalog = Catalog.new()
  catalog.update(Map.of_pairs(products))
  catalog
}

test "a product counts toward the family of its newest replacement" {
  catalog = catalog_of([
    ("a", product("classic", "b")),
    ("b", product("vivid", "c")),
    ("c", product("nova")),
    ("freight", product(none)),
  ])

  expect catalog.family_of(each("a", "b", "c")) == "nova"
  expect catalog.family_of("freight") is none
}

test "an update replaces the products that it names, and keeps the others" {
  var catalog = catalog_of([("a", product("color")), ("b", product("nova"))])
  catalog.update(Map.of_pairs([("a", product("color", "b"))]))
  expect catalog.size() == 2
  expect catalog.family_of("a") == "nova"
}

test "a replacement has to be in the catalog" {
  expect catalog_of([("a", product("color", "b"))]) fails :unknown_replacement("a", "b")
}

test "a loop of replacements is refused, and changes nothing" {
  expect catalog_of([("a", product("color", "a"))]) fails :replacement_loop("a")

  var catalog = catalog_of([("a", product("color", "b")), ("b", product("color"))])
  expect catalog.update(Map.of_pairs([("b", product("color", "a"))])) fails :replacement_loop("a")
  expect catalog.family_of("a") == "color"
}

test "a replacement is measured in the same unit as what it replaces" {
  expect catalog_of([
    ("a", product("classic", "b")),
    ("b", product("nova", unit: "tubes")),
  ]) fails :mixed_units("nova", "a", "b")
}

test "a family is split if a later replacement takes part of it away" {
  var catalog = catalog_of([
    ("a", product("classic", "v")),
    ("b", product("classic", "w")),
    ("v", product("vivid")),
    ("w", product("vivid")),
  ])

  expect catalog.update(Map.of_pairs([("w", product("nova"))])) fails :split_family(
    "classic",
    "a (replaced by v) in vivid, and b (replaced by w) in nova",
  )
}

test "products with no family may be replaced by anything, or pass a replacement on" {
  catalog = catalog_of([
    ("a", product("color", "sample")),
    ("sample", product(none, "b")),
    ("b", product("color")),
    ("post", product(none, "freight")),
    ("freight", product(none)),
  ])

  expect catalog.family_of(each("a", "sample")) == "color"
  expect catalog.family_of("post") is none
}
