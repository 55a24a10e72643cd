test "the birds have three colors, and each has an eye" {
  picture = birds().text()
  expect palette.all(color => picture.contains(color))
  expect picture.contains("<circle")
}

test "the bird's head and breast are round, and its beak and feathers are sharp" {
  tile = bird()
  (outline, beak, feather) = (tile.outline(), at(140, 107), at(24, 172))
  expect outline.count(point => point.x > 80_000 and point.y > 125_000) > 20
  expect outline.count(point => point.x > 125_000 and point.y < 60_000) > 20
  for (edge, tip) in [(1, beak), (2, feather)] {
    index = tile.edges[edge].find(tip) else panic("it's a placed point")
    at_tip = outline.find(tip) else panic("the outline has every placed point")
    expect outline[at_tip - 1..=at_tip + 1] == tile.edges[edge][index - 1..=index + 1]
  }
}

test "the gallery leaves no edge straight" {
  expect zigzagged(each(Scheme.all)).edges.all(path => path.size > 2)
}

expect gallery().text().count("<polygon") == 28
