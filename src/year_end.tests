// Closing a series, one command at a time.
import io
import server/scenarios {
  CommandResult, main_host, power_loss, run_command, set_disk_fault, write_file,
}
import ./office {
  all_paths, audit, by_hand, close, closed, closed_at_two, credit_note, draft, failed, history,
  issued, printed, replacement, spare_path, submit, with_bare_folder, with_books, with_two_invoices,
}

with scenarios

fn remove_spare(number: Int) {
  spare = spare_path(number)
  by_hand(books => books.remove(spare))
}

fn one_problem(line: Str) -> CommandResult {
  CommandResult { exit_code: 4, stdout: "{closed_at_two}{line}\n1 problem\n" }
}

test "a year's series is closed, and its invoice is cancelled in the next year's" {
  text = `{"series":"FT2025","date":"2025-12-30","order":"PO-1","total":"123.00"}` + "\n"
  record = "000001_2025-12-30_515a3e1231a892d0f9ead5f916f7fcb2_fc229a036d2524f34f6d723aff391659"
  late = `{"series":"FT2025","date":"2026-01-05","order":"PO-2","total":"123.00"}` + "\n"
  refund = `"order":"PO-1","cancels":"FT2025/000001.json","total":"-123.00"}` + "\n"
  with_bare_folder(() => {
    write_file("books/FT2025/000001.json", text)
    write_file("books/.register/FT2025/{record}", text)
    expect close("FT2025") == printed(1)
    expect submit(late) == closed("FT2025")
    expect submit(late.replace("FT2025", "FT2026")) == printed(1)
    expect submit(`{"series":"FT2025","date":"2025-12-31",` + refund) == closed("FT2025")
    expect close("NC2026") == failed(1, "refused: NC2026 has never had a document")
    expect submit(`{"series":"NC2026","date":"2026-01-06",` + refund) == printed(1)
    expect close("FT2025") == printed(1)
    others = "FT2026: the last number is 1\nNC2026: the last number is 1\n"
    expect audit()
      == CommandResult { stdout: "FT2025: closed, and the last number is 1\n{others}no problems\n" }
  })
}

test "a closed series refuses any new draft, and that leaves nothing behind" {
  text = each(
    draft("c"),
    draft("c", "2020-01-01"),
    draft("c", "2072-01-01"),
    draft("a", cents: 999),
    credit_note("FT/000001.json", series: "FT"),
    replacement("FT/000001.json"),
  )

  with_two_invoices(() => {
    expect close() == printed(2)
    paths = all_paths()
    expect submit(text) == closed() and close() == printed(2)
    expect all_paths() == paths
  })
}

test "a closed series gives a retry its number, and keeps its orders, even on a full disk" {
  with_two_invoices(() => {
    expect close() == printed(2)
    expect submit(draft("a", series: "NC"))
      == failed(1, "refused: order a is already FT/000001.json, with different contents")
    set_disk_fault(:full, optional: true)  // None of these should write.
    expect submit(draft("a")) == printed(1) and submit(draft("b")) == printed(2)
    expect submit(draft("c")) == closed()
  })
}

test "an invoice in a closed series is cancelled and replaced in open ones" {
  with_two_invoices(() => {
    expect close() == printed(2)
    expect submit(credit_note("FT/000001.json")) == printed(1)
    expect close("NC") == printed(1)
    expect submit(replacement("FT/000001.json")) == closed()
    expect submit(replacement("FT/000001.json", series: "FT2")) == printed(1)
    expect history().exit_code == 0 and history().stdout.ends_with("2027-01-31 standing\n")
  })
}

test "a series that has never had a document isn't closed, even if it has its folders" {
  with_books(() => {
    if each(false, true) {
      by_hand(books => for path in ["FT", ".register/FT"] { books.make_folders(path) })
    }

    paths = all_paths()
    expect close() == failed(1, "refused: FT has never had a document") and all_paths() == paths
    expect submit(draft("a")) == printed(1)
  })
}

test "a name that can't be a series', or a folder that isn't books, changes nothing" {
  name = each("FT/", "../FT", ".register", "FTé", "F".repeat(256))
  with_two_invoices(() => {
    paths = all_paths()
    expect close(name) == failed(2, "\"{name}\" can't be a series' name")
    expect run_command("close boks FT") == failed(2, `"boks": no such file or folder`)
    advice = `if it's the right folder, set it up with "invoices init"`
    expect run_command("close books/FT FT") == failed(2, "\"books/FT\" has no register; {advice}")
    expect all_paths() == paths
  })
}

test "a series with a missing invoice isn't closed, and goes on once that's put back" {
  (number, order) = each((1, "a"), (2, "b"))
  path = "FT/00000{number}.json"
  with_two_invoices(() => {
    by_hand(books => books.remove(path))
    expect close() == failed(4, "{path} is missing; audit the folder")
    by_hand(books => books.save(path, draft(order)))
    expect submit(draft("c")) == printed(3)
  })
}

test "a series that has lost its register isn't closed, and the loss isn't hidden" {
  with_two_invoices(() => {
    by_hand(books => books.remove_tree(".register/FT"))
    if each(false, true) { write_file("books/.register/FT", "an unrelated file") }
    paths = all_paths()
    expect close() == failed(4, "FT has lost its register; audit the folder")
    expect all_paths() == paths
  })
}

test "an unrelated file in the mark's place closes nothing, and stops close" {
  place = each(".register/FT/closed", "FT/.closed")
  with_two_invoices(() => {
    write_file("books/{place}", "an unrelated file")
    result = close()
    expect result.exit_code == 4 and result.stdout == "" and result.stderr.contains(place)
    expect submit(draft("c")) == printed(3)
  })
}

test "close counts and registers an invoice whose writer didn't" {
  with_two_invoices(() => {
    remove_spare(2)
    expect close() == printed(2)
    by_hand(books => books.remove("FT/000002.json"))
    expect audit().stdout.contains("FT/000002.json is missing\n  order b of 2027-01-31 ")
  })
}

test "the last number doesn't go down when both links of its invoice are removed" {
  missing = failed(4, "FT/000002.json is missing; audit the folder")
  with_two_invoices(() => {
    expect close() == printed(2)
    remove_spare(2)
    by_hand(books => books.remove("FT/000002.json"))
    expect close() == missing and submit(draft("b")) == missing
    expect audit() == one_problem("FT/000002.json is missing")
  })
}

test "nor does it go up when a file is put after it" {
  with_two_invoices(() => {
    expect close() == printed(2)
    write_file("books/FT/000003.json", draft("c"))
    expect close() == printed(2) and submit(draft("d")) == closed()
    expect audit() == one_problem("FT/000003.json was added after FT was closed")
  })
}

test "a disk that fails stops close with 3, and it can be run again" {
  call = each(0..200)
  with_two_invoices(() => {
    main_host().edit_disk(disk => disk.failing_calls = [call])
    result = close()
    if call == 199 { expect result == printed(2) }
    expect (result.exit_code, result.stdout) is (0, "2\n") | (3, "")
    main_host().edit_disk(disk => disk.failing_calls = [])
    expect close() == printed(2)
  })
}

test "a series stays closed after a power cut, even in books that were only just copied" {
  with_books(() => {
    expect submit(draft("a")) == printed(1)
    spare = spare_path(1)
    main_host().run_function(() => {
      io.remove_tree("books")
      io.make_folders("books/FT", durable: false)
      io.make_folders("books/.register/FT", durable: false)
    })

    by_hand(books => {
      for path in ["FT/000001.json", spare] {
        file = books.create_new(path, none)
        file.add(draft("a"))
        file.sync()
      }
    })

    expect close() == printed(1)
    power_loss()
    expect issued() == [draft("a")] and submit(draft("b")) == closed()
  })
}
