import ./tokens { text_at, tokenize }

// Each word is tried after a name, and this lists those at which the name ends.
fn endings(end_of: fn([Token]) -> Size) -> Text {
  words: List<Text> = [
    ",", ";", "(", "[", "for", "to", "at", "with", "without", "no", "or", "plus", "+", "in",
  ]
  words
    .filter(word => {
      tokens = tokenize("milk {word} Acme")
      text_at(tokens, end_of(tokens)) == word
    })
    .join(" ")
}

test "a name ends at just the words that README.md lists" {
  expect endings(tokens => end_for_doubts(tokens, find_mentions(tokens))) == ", ( for to at"
  expect endings(tokens => end_for_correction(tokens, find_mentions(tokens), false)) == ", ( [ with"
  expect endings(tokens => end_for_correction(tokens, find_mentions(tokens), true))
    == ", ( [ for to with"
  expect endings(tokens => end_for_label(tokens.map(token => token.text)) else tokens.size)
    == "with"
  expect endings(end_for_steps) == "for to with without no"
  expect endings(end_for_her_word) == ", ("
  expect endings(end_for_second_use) == ", ; ( [ for to plus +"
  expect endings(end_for_batch) == ", ( for to or"
}
