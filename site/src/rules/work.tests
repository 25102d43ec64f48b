type Steps = List<(Place, Step)> where it.size <= 12

test "any work reads back from storage as it was saved" (steps: Steps) {
  var book = Casebook()
  for (place, step) in steps { _ = book.apply(place, book.work_on(place).round, step) }
  expect json.decode<Casebook>(json.encode(book)) == book
}
