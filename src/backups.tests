// A closed series in a copy of the books, and in books that have lost its register.
import server/scenarios { CommandResult, write_file }
import ./office {
  all_paths, audit, by_hand, close, closed, closed_at_two, draft, failed, init, keep_only_files,
  printed, submit, with_books, with_two_invoices,
}

with scenarios

// Without the whole register, the books are as `cp -r books/* new` leaves them.
fn lose(folder: Str) {
  by_hand(books => books.remove_tree(folder))
  expect init() == CommandResult {}
}

fn expect_closed_and_sound() {
  expect submit(draft("c")) == closed()
  expect audit() == CommandResult { stdout: "{closed_at_two}no problems\n" }
  expect close() == printed(2)
}

test "a series stays closed in a copy that has only the files" {
  with_two_invoices(() => {
    expect close() == printed(2)
    keep_only_files()
    expect_closed_and_sound()
  })
}

test "a series stays closed without its register, which only a retry rebuilds" {
  with_two_invoices(() => {
    expect close() == printed(2)
    lose(each(".register/FT", ".register"))
    paths = all_paths()
    expect submit(draft("c")) == closed()
    expect close() == failed(4, "FT has lost its register; audit the folder")
    expect all_paths() == paths
    expect audit() == CommandResult {
      exit_code: 4,
      stdout: "{closed_at_two}FT has lost its register\n1 problem\n",
    }

    expect submit(draft("a")) == printed(1)
    expect_closed_and_sound()
  })
}

test "a closed series' last invoice is missed even without the register" {
  with_two_invoices(() => {
    expect close() == printed(2)
    for path in [".register/FT", "FT/000002.json"] { lose(path) }
    expect audit() == CommandResult {
      exit_code: 4,
      stdout: "{closed_at_two}FT has lost its register\nFT/000002.json is missing\n2 problems\n",
    }
  })
}

test "a series that an earlier build closed stays closed, and is safe once it's closed again" {
  with_two_invoices(() => {
    by_hand(books => books.make_folders(".register/FT/closed/2"))
    expect_closed_and_sound()
    keep_only_files()
    if each(false, true) { lose(".register/FT") }
    expect submit(draft("c")) == closed() and audit().stdout.starts_with(closed_at_two)
  })
}

test "a rebuilt register keeps the series closed, even if its own folder is lost next" {
  with_two_invoices(() => {
    expect close() == printed(2)
    lose(".register/FT")
    expect submit(draft("a")) == printed(1)
    lose("FT")
    keep_only_files()
    expect audit().stdout.starts_with(closed_at_two)
  })
}

test "the mark in a series' own folder is enough, in books whose register has only other series" {
  with_books(() => {
    expect submit(draft("z", series: "FR")) == printed(1)
    write_file("books/FT/000001.json", draft("a"))
    for name in ["closing", "01"] { write_file("books/FT/.closed/{name}", "") }
    expect submit(draft("b")) == closed()
    expect close() == failed(4, "FT has lost its register; audit the folder")
  })
}
