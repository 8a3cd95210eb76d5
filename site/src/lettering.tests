test "every letter, digit and accent can be written, in either case" {
  expect missing("the quick brown fox jumps over a lazy dog, 1234567890 &!?.-+'’").is_empty()
  for accent in Accent.all {
    expect accent.marked.char_count() == 2 * accent.plain.size and missing(accent.marked).is_empty()
  }

  expect write("Zoë") == write("ZOË")
  expect write("é").outline.starts_with(write("E").outline) and write("é").outline.size == 3
}

test "words are centered, with a gap between their letters" {
  expect write(" II ").outline == outline.read("-1.8,-5 -1.8,5|1.8,-5 1.8,5")
  expect write("I I").width.is_near(9.6, 0.001)
}

test "what can't be written is left out, and reported" {
  expect missing("hi 🎂#🎂") == ['🎂', '#']
  expect write("H#I") == write("HI") and write("#").outline.is_empty()
}

test "any text can be tried" (words: Text) { expect write(words).width >= 0.0 }
