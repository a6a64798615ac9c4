// Drafts that are turned away for a slip that would spoil the books for good.
import server/scenarios { CommandResult, write_file }
import ./office {
  all_paths, audit, draft, failed, postdated, printed, set_clock, submit, with_bare_folder,
  with_books,
}

with scenarios

test "a mistyped year is refused, so it doesn't hold up the drafts that come after it" {
  with_books(() => {
    set_clock("2027-01-06T12:00:00Z")
    expect submit(draft("a", "2072-01-04")) == postdated("2072-01-04", "2027-01-13")
    expect submit(draft("a", "2027-01-04")) == printed(1)
  })
}

test "the seventh day is the last allowed, from the first instant of today to its last" {
  (today, seventh, eighth) = each(
    ("2027-01-06", "2027-01-13", "2027-01-14"),
    ("2027-12-25", "2028-01-01", "2028-01-02"),
    ("2028-02-22", "2028-02-29", "2028-03-01"),
  )

  with_books(() => {
    set_clock("{today}T{each("00:00:00", "23:59:59")}Z")
    expect submit(draft("a", eighth)) == postdated(eighth, seventh)
    expect all_paths() == [".register"]
    expect submit(draft("a", seventh)) == printed(1)
  })
}

test "an invoice that the clock now puts in the future keeps its retry, and passes the audit" {
  with_books(() => {
    expect submit(draft("a")) == printed(1)
    set_clock("2001-01-01T00:00:00Z")
    expect submit(draft("a")) == printed(1) and audit().exit_code == 0
    expect submit(each(draft("a", cents: 999), draft("a", series: "NC")))
      == failed(1, "refused: order a is already FT/000001.json, with different contents")
  })
}

test "a date that's before the latest is called in the future only if its order is new" {
  with_books(() => {
    write_file("books/FT/000001.json", draft("a", "2072-01-04"))
    expect submit(draft("b", "2071-01-04")) == postdated("2071-01-04", "2027-02-07")
    expect submit(draft("b", series: "NC")) == printed(1)
    expect submit(draft("b", "2071-01-04"))
      == failed(1, "refused: 2071-01-04 is before 2072-01-04, the latest date in FT")
  })
}

test "an order isn't billed twice for a character that nobody can see" {
  (order, look_alike) = each(("PO-1", `\ufeffPO-1`), (`Jos\u00e9`, `Jose\u0301`))
  with_books(() => {
    expect submit(draft(order)) == printed(1)
    result = submit(draft(look_alike))
    expect result.exit_code == 2 and result.stderr.contains(`"order"`)
    expect submit(draft("PO-2")) == printed(2)
  })
}

test "a flawed reference is rejected with its reason, whatever its date, and leaves nothing" {
  invisible = "an invisible (default ignorable) character"
  garbled = "has U+FFFD, the replacement character, or half a surrogate pair"
  (order, reason) = each(
    (`\ufeffPO-1`, "has U+FEFF, {invisible}"),
    ("PO-\u{200b}1", "has U+200B, {invisible}"),
    (`PO\u00ad1`, "has U+00AD, {invisible}"),
    (`PO-1\ufe0f`, "has U+FE0F, {invisible}"),
    (`\u3164`, "has U+3164, {invisible}"),
    (`PO-1\udb40\udc41`, "has U+E0041, {invisible}"),
    (`PO\u00a01`, "has U+00A0, a space other than U+0020"),
    (`PO\u30001`, "has U+3000, a space other than U+0020"),
    (`PO-\ufffd`, garbled),
    (`PO-\ud83d`, garbled),
    (`\ude00PO`, garbled),
    (`Jose\u0301`, "isn't in Unicode's composed form, NFC"),
    (`\u212a-1`, "isn't in Unicode's composed form, NFC"),
  )

  with_books(() => {
    expect submit(draft("a")) == printed(1)
    paths = all_paths()
    for date in ["2027-01-30", "2027-01-31", "2072-01-31"] {
      expect submit(draft(order, date)) == failed(2, "the draft's \"order\" {reason}")
    }

    expect all_paths() == paths
  })
}

test "ordinary accents are welcome, other look-alikes are other orders, and other fields are free" {
  with_books(() => {
    for at, order in ["Enc/São João-7", "Nº 7 😀", "PO-1", "po-1", `P\u041e-1`, `PO\u20131`] {
      expect submit(draft(order)) == printed(at + 1)
    }

    expect submit(draft("a").replace("cents", `note":"\ufeff\u00a0\ufffd\ud83d e\u0301","cents`))
      == printed(7)
  })
}

test "a flawed reference that's already invoiced is answered like any other" {
  order = each(`\ufeffPO-1`, `PO\u00a01`, `PO-\ufffd`, `PO-\ud83d`, `Jose\u0301`)
  with_books(() => {
    write_file("books/FT/000001.json", draft(order))

    // The first retry registers it.
    for _ in 0..2 {
      for other in [draft(order, cents: 999), draft(order, series: "NC")] {
        result = submit(other)
        expect result.exit_code == 1 and result.stderr.contains("is already FT/000001.json")
      }

      expect submit(draft(order)) == printed(1)
    }

    expect submit(draft("b")) == printed(2) and audit().exit_code == 0
  })
}

test "books from before these rules need no init, and an invoice that breaks both has its retry" {
  text = `{"series":"FT","date":"2072-01-04","order":"\ufeffPO-1","total":"123.00"}` + "\n"
  record = "000001_2072-01-04_9135802ec5baaa2b5eb45ffc19db9c82_101068c75a7e7d0b153931f370c1e889"
  with_bare_folder(() => {
    for path in ["FT/000001.json", ".register/FT/{record}"] { write_file("books/{path}", text) }
    expect submit(text) == printed(1)
    expect audit() == CommandResult { stdout: "FT: the last number is 1\nno problems\n" }
  })
}
