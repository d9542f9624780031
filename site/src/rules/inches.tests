test "lengths are written as a quilter writes them" {
  expect [0, 3, 8, 98, 100, 103].map(show) == [`0"`, `⅜"`, `1"`, `12¼"`, `12½"`, `12⅞"`]
  expect show_size(100, 97) == `12½" × 12⅛"`
}

test "every usual way to type twelve and a half is read" {
  for typed in [
    "12½", "12 ½", "12 1/2", "12-1/2", "12 4/8", "12.5", "12.500", " 12.5\" ", "12½ in",
  ] {
    expect parse(typed) == 100
  }

  expect parse("12") == 96 and parse("3/8") == 3 and parse(".125") == 1
}

test "what isn't a whole number of eighths is refused, and never rounded" {
  for typed in [
    "", "twelve", "12.3", "12 1/3", "12 1/16", "121/2", "12 1/0", "-12", "12 5", "1.2.5",
  ] {
    expect parse(typed) is none
  }

  expect parse("99999999999999999999") is none
}

test "each length reads back as it's shown" {
  for eighths in 0..2000 { expect parse(show(eighths)) == eighths }
}

test "nothing that's typed causes a panic" (typed: Text) { _ = parse(typed) }
