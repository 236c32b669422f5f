test "the verdict says what went wrong, on one line of 80 columns" {
  stormy = Diary { breakthrough: 1680 }
  verdicts = [
    Diary {}.verdict(0, 0),
    stormy.verdict(0, 50),
    stormy.verdict(2, 900),
    stormy.verdict(3, 900),
  ]
  for index, start in ["The lid held", "The storm was weak", "2 of 3 got", "Every garden"] {
    expect verdicts[index].starts_with(start) and verdicts[index].size <= 80
  }

  expect verdicts[2] == "2 of 3 got a drink. Hills can drain rain into gardens. Press r to retry."
}
