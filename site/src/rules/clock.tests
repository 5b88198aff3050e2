expect text(at(0, 5)) == "12:05 am"
expect text(at(11, 59)) == "11:59 am"
expect text(at(12, 0)) == "12:00 pm"
expect text(at(13, 7)) == "1:07 pm"

test "a time is read however it's typed" {
  for typed in ["1028", "10:28", "10.28", " 10 28 ", "10:28 AM", "1028a", "10:28 a.m."] {
    expect parse(typed) == at(10, 28)
  }
}

test "a time with no am or pm is in the school day" {
  expect ["7", "928", "12:05", "1:05", "645", "14:45"].map(parse)
    == [at(7, 0), at(9, 28), at(12, 5), at(13, 5), at(18, 45), at(14, 45)]
  expect ["6:45 am", "12:05 am", "12:05 pm", "7pm"].map(parse)
    == [at(6, 45), at(0, 5), at(12, 5), at(19, 0)]
}

test "what isn't a time is refused, and not guessed at" {
  for typed in [
    "", "soon", "10:5", ":28", "10:60", "24:00", "13 pm", "0 am", "10285", "-5", "am", "10:28:00",
  ] {
    expect parse(typed) is none
  }
}

test "every time reads back as it's shown" {
  for minute in 0..=last_minute { expect parse(text(minute)) == minute }
}
