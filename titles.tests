test "packed titles read back, and sort as a List of them does" (list: List<Text>) {
  titles = Titles.of(list)
  expect titles.size() == list.size and titles.text_size() == list.join("").size
  for index, title in list { expect titles.at(index) == title }

  sorted = titles.sorted()
  expect List<Text>.filled_by(sorted.size(), index => sorted.at(index)) == list.sorted()
}
