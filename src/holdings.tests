fn record(number: Number, order: Str) -> Record {
  text = "\{\"series\":\"FT\",\"date\":\"2027-01-31\",\"order\":\"{order}\"}"
  Record { number, entry: Entry.of(drafts.parse(text)) }
}

test "a number is only a stray if it's past a recorded last number, and has no record" {
  (mark, fifth) =
    each((Mark.open, Trace.unregistered), (:closing, :unregistered), (:closed(3), :stray))
  records: List<Record> = [record(1, "a"), record(2, "b"), record(4, "d"), record(2, "c")]
  held = Holdings("FT", records, [2, 3, 4, 5], mark)
  expect List.filled_by(5, at => held.trace(at + 1))
    == [:registered, :reused, :unregistered, :registered, fifth]
  expect held.records_of(2) == [record(2, "b"), record(2, "c")] and held.records_of(3).is_empty()
  expect held.files_without_record() == [3, 5] and held.find_reused() == 2
}

test "the highest number may be a record's, a file's or the mark's" {
  expect Holdings("FT", [], [], :closing).highest() == 0
  expect Holdings("FT", [record(3, "a")], [2], :closed(1)).highest() == 3
  expect Holdings("FT", [record(1, "a")], [3], :closed(2)).highest() == 3
  expect Holdings("FT", [record(2, "a")], [1], :closed(3)).highest() == 3
}
