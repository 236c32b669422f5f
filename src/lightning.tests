// Returns the bolts that are seen in a day, if these drops hang in column 30 throughout.
fn bolts_from(drops: Size, row: grid.Row) -> List<Bolt> {
  hanging = List.filled(drops, rain.drop_in(30, row))
  List.filled_by(sun.dusk + 1, time => bolt(hanging, time)).filter_map(seen => seen)
}

test "a tall, wet storm throws a bolt now and then, from where its rain is" {
  bolts = bolts_from(400, 25)
  expect sun.dusk / 20 < bolts.size < sun.dusk / 5 and bolts.all(seen => seen.column == 30)
}

test "a low shower throws none, and nor does a light one" {
  expect bolts_from(400, 21).is_empty() and bolts_from(59, 25).is_empty()
}
