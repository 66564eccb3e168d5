expect is_alarm("Failed!") and not is_alarm("...failed")
expect frozen_search("WARNING:root:failed/FAILED") == ["failed", "warning"]
expect frozen_search("\u{1b}[1;31merror\u{1b}[0m") == ["error"]
expect frozen_search("terror.errors.3err7.merr").is_empty()
expect is_alarm("Can’t!") and not is_alarm("can’ts")

fn found_in(text: Str) -> List<Text> {
  line = words.split(text)
  var found = List<Text>()
  for position, word in line.words {
    found.append(combined(frozen_search(word), wrapped_search(line, position)))
  }

  found
}

expect found_in("to 'failed'. or 'ERROR's or x'can’t'y") == ["failed", "error", "can't"]
expect found_in("why: 'connection refused'.") == ["refused"]
expect found_in("got b'timeout in db'") == ["timeout"]
expect found_in(`1Z\tWARN\nfatal\rPanic`) == ["fatal", "panic", "warn"]
expect found_in("\u{1b}[01;31m\u{1b}[Kerror: see log") == ["error"]

// These were found before wrapped ones were.
expect found_in(`C:\timeout error’s ‘failed’`) == ["timeout", "error", "failed"]

test "letters and quotes that only look like wrapping are a part of the word" {
  text = each(
    "the error's cause",
    "don't ask the error's 'cause'",
    "l'exception n'est pas",
    "it failed'.",
    "Kerror [Kerror",
    "terror nerror",
    `\xerror \Terror \terrors`,
    "scan’t can’ts",
    "'errors'.",
  )

  expect found_in(text).is_empty()
}
