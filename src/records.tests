import ./shop { Word, white_space }

test "every blank character is trimmed from both ends, and nothing else is" {
  for space in white_space.chars {
    expect "{space}".is_blank() and trimmed("{space}") == ""
    expect trimmed("{space}a{space}B{space}{space}") == "a{space}B"
  }

  for word in Word.all {
    expect trimmed("{white_space}{word.letters}{white_space}") == word.letters
  }
}
