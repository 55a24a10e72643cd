test "the birds have two colors, and each has an eye" {
  picture = birds().text()
  expect picture.contains(palette[0]) and picture.contains(palette[1])
  expect not picture.contains(palette[2]) and picture.contains("<circle")
}

test "the gallery leaves no edge straight" {
  expect zigzagged(each(Scheme.all)).edges.all(path => path.size > 2)
}

expect gallery().text().count("<polygon") == 28
