test "a time can be written in seconds, as a clock, or as in subtitles" {
  for text in ["62.5", "1:02.5", " 1:2,5 ", "00:01:02,500", "0:01:02.50"] {
    expect read(text, :earlier) == 625 and read(text, :later) == 625
  }

  expect read("7", :later) == 70
  expect read("90:00", :later) == 54_000
}

test "a finer time is rounded in the direction that's asked for" {
  expect read("1.201", :earlier) == 12 and read("1.201", :later) == 13
  expect read("59.99", :earlier) == 599 and read("59.99", :later) == 600
}

test "text that isn't a time, or is past three hours, is refused" {
  for text in ["", "soon", "-1", "1:60", "1:", ":5", "1.", "1.2.3", "1.5s", "0:00:04:12", "1.é"] {
    expect read(text, :later) is none
  }

  expect read("3:00:00", :later) == longest_film
  expect read("3:00:00.01", :later) is none
  expect read("99999999999999999999", :later) is none
}

test "times and lengths are shown to a tenth" {
  expect show(0) == "0:00.0" and show(625) == "1:02.5" and show(36_619) == "1:01:01.9"
  expect show_length(4) == "0.4 s" and show_length(625) == "62.5 s"
}

test "a time reads back as it's shown" (time: Time, rounding: Rounding) {
  expect read(show(time), rounding) == time
  expect read(show_subtitle(time), rounding) == time
}

test "no text makes reading a time panic" (text: Text, rounding: Rounding) {
  _ = read(text, rounding)
}
