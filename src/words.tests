expect split("").words.is_empty()

expect split(" user=ann  [ok]\n")
  == Split { gaps: [" ", "=", "  [", "]\n"], words: ["user", "ann", "ok"] }

expect split(`{"took":12,"at":"12:00:01"}`).words == ["took", "12", "at", "12:00:01"]
expect split("error: can't open 'café/été.txt'").words == ["error", "can't", "open", "café/été.txt"]

test "a very long line keeps its tail in the last word" {
  line = "a ".repeat(200)
  words = split(line).words
  expect words.size == 128 and words[127] == "a ".repeat(73)
  expect split(line).join() == line
}

test "any text is put back together exactly" (line: Text) { expect split(line).join() == line }
