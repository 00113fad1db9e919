const header = "collection,specimen,latitude,longitude,uncertainty_m"

test "two remarks columns are noticed, however they're spelled or quoted" {
  (start, separator) = (each("", "\u{feff}", "\r\n"), each(",", ";", "\t"))
  name = "georeferenceRemarks"
  (first, second) = (each(name, "\"{name}\""), each(name, "\"{name}\"", " GEOREFERENCEREMARKS"))
  expect has_two_remarks("{start}{first},{header},{second}\r\n".replace(",", separator))
  expect not has_two_remarks("{start}{first},{header}\n{second},{name},,,,".replace(",", separator))
  expect has_two_remarks("{start}{name},3\",{header},{name}\r\n".replace(",", "\t"))
}

test "a note's commas don't hide two remarks columns between semicolons" {
  headings = "{header},georeferenceRemarks,GEOREFERENCEREMARKS".replace(",", ";")
  expect has_two_remarks("{headings}\nA;x;1,5;2,5;;;\"a, b\nc, d\ne, f\"\nA;y;1,5;2,5;;;\n")
}
