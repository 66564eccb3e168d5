import ./fixtures { pattern_of }

fn common(a: Str, b: Str) -> Pattern {
  pattern_of(a).widened(pattern_of(b)) else panic("the lines differ in length")
}

expect pattern_of("GET /cart took=12ms").text() == "GET /cart took=<#>"
expect common("user ann logged in", "user  bo logged in").text() == "user <*> logged in"
expect pattern_of("disk full").widened(pattern_of("disk is full")) is none

test "a blank for numbers takes no other word" {
  expect pattern_of("retry 1").covers(pattern_of("retry 2nd"))
  expect not pattern_of("retry 1").covers(pattern_of("retry never"))
}

test "a specific pattern has two fixed words for each free blank" {
  expect common("user ann left", "user bo left").is_specific()
  expect not common("connection opened", "connection closed").is_specific()
  expect not common("1 2 3 connection opened", "1 2 3 connection closed").is_specific()
  expect pattern_of("1 2 3").is_specific() and pattern_of("").is_specific()
}

test "an alarm word doesn't hide in a blank" {
  good_news = common("payment for order 1 sent", "payment for order 2 queued")
  expect good_news.covers(pattern_of("payment for order 3 held"))
  expect not good_news.covers(pattern_of("payment for order 3 FAILED!"))
  expect not common("payment for order 1 sent", "payment for order 2 failed").is_specific()
}

test "a blank shows the alarm words that its values have inside them" {
  expect common("got ERROR:root:a 7-failed", "got error.log 8-FAILED").text()
    == "got <*:error> <#:failed>"
  expect common("got status:failed", "got status:ok").text() == "got <*>"
}

test "the quick count of free blanks is that of the widened pattern" (pairs: List<(Slot, Slot?)>) {
  gaps = List<Text>.filled(pairs.size + 1, " ")
  a = Pattern { slots: pairs.map(((slot, _)) => slot), gaps }
  b = Pattern { slots: pairs.map(((slot, other)) => other else slot), gaps }
  wide = a.widened(b) else panic("they have one length")
  expect a.free_blanks_with(b)
    == if wide.is_specific() { some(wide.slots.count(slot => slot is :value)) } else { none }
}
