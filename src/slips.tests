// Drafts that are turned away for a slip that would spoil the books for good.
import server/scenarios
import server/scenarios { set_disk_fault, write_file }
import ./office {
  all_paths, audit, draft, failed, postdated, printed, set_clock, submit, with_books,
}

with scenarios

test "a mistyped year doesn't close a series" {
  with_books(() => {
    set_clock("2027-01-06T12:00:00Z")
    expect submit(draft("a", "2072-01-04")) == postdated("2072-01-04", "2027-01-13")
    expect submit(draft("a", "2027-01-04")) == printed(1)
  })
}

test "the seventh day is the last allowed, from the first instant of today to its last" {
  (today, seventh, eighth) = each(
    ("2027-01-06", "2027-01-13", "2027-01-14"),
    ("2027-12-25", "2028-01-01", "2028-01-02"),
    ("2028-02-22", "2028-02-29", "2028-03-01"),
  )

  with_books(() => {
    set_clock("{today}T{each("00:00:00", "23:59:59")}Z")
    expect submit(draft("a", eighth)) == postdated(eighth, seventh)
    expect all_paths() == [".register"]
    expect submit(draft("a", seventh)) == printed(1)
  })
}

test "an invoice that the clock now puts in the future keeps its retry, and passes the audit" {
  with_books(() => {
    expect submit(draft("a")) == printed(1)
    set_clock("2001-01-01T00:00:00Z")
    expect submit(draft("a")) == printed(1) and audit().exit_code == 0
    expect submit(each(draft("a", cents: 999), draft("a", series: "NC")))
      == failed(1, "refused: order a is already FT/000001.json, with different contents")
  })
}

test "a date that's before the latest is called in the future only if its order is new" {
  with_books(() => {
    write_file("books/FT/000001.json", draft("a", "2072-01-04"))
    expect submit(draft("b", "2071-01-04")) == postdated("2071-01-04", "2027-02-07")
    expect submit(draft("b", series: "NC")) == printed(1)
    expect submit(draft("b", "2071-01-04"))
      == failed(1, "refused: 2071-01-04 is before 2072-01-04, the latest date in FT")
  })
}

test "an order isn't billed twice for a character that nobody can see" {
  (order, look_alike) = each(("PO-1", `\ufeffPO-1`), (`Jos\u00e9`, `Jose\u0301`))
  with_books(() => {
    expect submit(draft(order)) == printed(1)
    result = submit(draft(look_alike))
    expect result.exit_code == 2 and result.stderr.contains(`"order"`)
    expect submit(draft("PO-2")) == printed(2)
  })
}
