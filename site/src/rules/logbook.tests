test "salvaging intact bests loses none" (logbook: Logbook) {
  expect Logbook.salvage(json.encode(logbook)) == logbook
}
