import ./fixtures { pattern_of }

test "only the values and any unusual gaps are saved" {
  took = pattern_of("GET took=12ms")
  expect pack(took, words.split("GET took=7ms")) == Packed { values: ["7ms"], gaps: none }
  expect pack(took, words.split("GET  took: 7ms"))?.gaps == ["", "  ", ": ", ""]
  expect pack(took, words.split("PUT took=7ms")) is none
  expect unpack(took, Packed { values: [], gaps: none }) is none
}

test "a line is rebuilt under any pattern that covers it" (first: Text, second: Text) {
  wide = pattern_of(first).widened(pattern_of(second)) else pattern_of(second)
  packed = pack(wide, words.split(second)) else panic("the pattern covers the line")
  expect unpack(wide, packed)?.join() == second
}
