const product_header = "sku,family,pack_size,unit,replaced_by\n"

test "a spreadsheet's headings, spaces and blank rows are accepted" {
  text =
    "\u{feff}Unit;SKU;Name;Family;Pack size;Replaced by\r\nML; A1 ;Red;Color;7.5; \r\n;;;;;\r\n"
  expect products(text) == Map.of_pairs([
    ("A1", Product { family: "color", pack_size: 7.5, unit: "ml", replaced_by: none }),
  ])
}

test "a missing column is refused, even with no rows" {
  expect products("sku,family,pack_size,unit\n") fails Problem.missing_column("replaced_by")
  expect products("") fails Problem.missing_column("sku")
}

test "a pack size has to be in range" {
  expect products(
    "{product_header}A,color,{each("0", "-1", "1000001", "", "big")},ml,\n"
  ) fails csv.RecordError { column: "pack_size", line: 2, .. }
}

test "a product may only be repeated exactly" {
  expect products("{product_header}A,color,60,ml,\nA,color,60,ml,\n").size == 1
  expect products("{product_header}A,color,60,ml,\nA,color,90,ml,\n") fails Problem.repeated(3, "A")
}
