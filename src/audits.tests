// What the audit says once someone has been at the folder by hand.
import file_details
import server/scenarios { CommandResult, run_command, write_file }
import ./office {
  audit, by_hand, credit_note, draft, history, init, names_in, printed, replacement, spare_path,
  submit, with_bare_folder, with_books,
}

with scenarios

fn with_four_invoices(scene: fn()) {
  with_books(() => {
    for order in ["a", "b", "c", "d"] { expect submit(draft(order)).exit_code == 0 }
    scene()
  })
}

fn damage_report(lines: [Str]) -> CommandResult {
  CommandResult { exit_code: 4, stdout: lines.join("\n") + "\n" }
}

test "a sound folder has no problems, and a mistyped one isn't called sound" {
  with_books(() => {
    expect audit() == CommandResult { stdout: "no problems\n" }
    expect submit(draft("a", series: "NC")) == printed(1)
    for order in ["b", "c"] { expect submit(draft(order)).exit_code == 0 }
    expect audit() == CommandResult {
      stdout: "FT: the last number is 2\nNC: the last number is 1\nno problems\n",
    }

    expect run_command("audit boks").exit_code == 2
  })
}

test "any removed invoice is named, with a spare that puts it right" {
  (number, order) = each((1, "a"), (2, "b"), (4, "d"))
  path = "FT/00000{number}.json"
  with_four_invoices(() => {
    by_hand(books => books.remove(path))
    spare = spare_path(number)
    expect audit() == damage_report([
      "FT: the last number is 4",
      "{path} is missing",
      "  order {order} of 2027-01-31 is kept as {spare}",
      "1 problem",
    ])

    by_hand(books => file_details.make_hard_link_in(books, spare, path))
    expect audit().exit_code == 0
    expect submit(draft("e")) == printed(5)
  })
}

test "a series that was removed whole is still reported" {
  with_four_invoices(() => {
    by_hand(books => books.remove_tree("FT"))
    report = audit()
    expect report.exit_code == 4 and report.stdout.count(" is missing\n") == 4
  })
}

test "holes are reported without the register, however wide" {
  with_four_invoices(() => {
    by_hand(books => for path in [".register", "FT/000002.json"] { books.remove_tree(path) })
    expect init().exit_code == 0
    write_file("books/FT/9223372036854775807.json", draft("z"))
    expect audit() == damage_report([
      "FT: the last number is 9223372036854775807",
      "FT has lost its register",
      "FT/000002.json is missing, with no copy in the register",
      "FT/000005.json to FT/9223372036854775806.json are missing, with no copy in the register",
      "3 problems",
    ])
    expect submit(draft("e")).exit_code == 4
  })
}

test "an invoice that was edited in place has no good spare" {
  with_four_invoices(() => {
    by_hand(books => {
      file_details.set_metadata(books, "FT/000003.json", mode: 0o644)
      books.open_to_write("FT/000003.json").write_at(0, draft("c", cents: 999))
    })

    expect audit() == damage_report([
      "FT: the last number is 4",
      "FT/000003.json has been altered since it was issued",
      "  it was dated 2027-01-31, and its copy has been altered",
      "1 problem",
    ])
  })
}

test "files that were added by hand are held to the rules" {
  with_four_invoices(() => {
    write_file("books/FT/000005.json", draft("e", "2027-01-30"))
    write_file("books/FT/000006.json", "")
    by_hand(books => books.make_folders("FT/000007.json"))
    write_file("books/NC/000001.json", draft("b", series: "NC"))
    expect audit() == damage_report([
      "FT: the last number is 7",
      "FT/000005.json is dated 2027-01-30, after an invoice of 2027-01-31",
      "FT/000006.json isn't an invoice of this series",
      "FT/000007.json isn't a plain file in its series' folder",
      "NC: the last number is 1",
      "NC has lost its register",
      "NC/000001.json repeats order b of FT/000002.json",
      "5 problems",
    ])
  })
}

test "an invoice that can't be read doesn't end the audit" {
  with_books(() => {
    write_file("books/FT/000001.json", draft("a"))
    write_file("books/NC/000001.json", draft("b", series: "NC"))
    by_hand(books => for series in ["FT", "NC"] { books.make_folders(".register/{series}") })
    by_hand(books => file_details.set_metadata(books, "FT/000001.json", mode: 0))
    expect audit() == damage_report([
      "FT: the last number is 1",
      "FT/000001.json can't be read: access is denied",
      "NC: the last number is 1",
      "1 problem",
    ])
  })
}

test "a removed invoice is still named if its spare is ruined or can't be read" {
  (mode, remark) = each(
    (0o644, "  it was dated 2027-01-31, and its copy has been altered\n"),
    (0, "  its copy can't be read: "),
  )

  with_four_invoices(() => {
    spare = spare_path(4)
    by_hand(books => {
      books.remove("FT/000004.json")
      file_details.set_metadata(books, spare, mode: 0o644)
      books.open_to_write(spare).resize(10)
      file_details.set_metadata(books, spare, mode: mode)
    })

    report = audit()
    expect report.exit_code == 4 and report.stdout.contains("FT/000004.json is missing\n{remark}")
  })
}

test "a register that can't be listed isn't taken for an empty one" {
  folder = each(".register", ".register/FT")
  is_link = each(false, true)
  with_four_invoices(() => {
    by_hand(books => {
      books.remove("FT/000004.json")
      if is_link {
        books.rename(folder, "{folder}.moved")
        file_details.make_symlink_below(books, folder, "{folder.cut('/').1 else folder}.moved")
      } else {
        file_details.set_metadata(books, folder, mode: 0)
      }
    })

    report = audit()
    expect report.exit_code == 3 and report.stdout == ""
    for result in [submit(draft("e")), submit(draft("d", series: "NC"))] {
      expect result.exit_code == (if is_link { 4 } else { 3 }) and result.stdout == ""
    }

    expect names_in("FT").size == 3 and names_in("NC").is_empty()
  })
}

test "a series that's behind a link is never passed over in silence" {
  lost = each("nothing", ".register", ".register/FT")
  with_books(() => {
    expect submit(draft("a")) == printed(1)
    spare = spare_path(1)
    by_hand(books => {
      books.rename("FT", ".archive")
      file_details.make_symlink_below(books, "FT", ".archive")
      books.remove_tree(lost)
    })

    expect init().exit_code == 0
    if lost == "nothing" {
      expect audit() == damage_report([
        "FT: the last number is 1",
        "FT/000001.json isn't a plain file in its series' folder",
        "  order a of 2027-01-31 is kept as {spare}",
        "1 problem",
      ])
    } else {
      // Nothing shows that it was a series, and not a shortcut to something else.
      expect audit() == CommandResult {
        stdout: "FT is a symbolic link, so any invoices behind it weren't checked\nno problems\n",
      }
    }
  })
}

test "a number that was taken twice is reported with both of its orders" {
  with_four_invoices(() => {
    // Order e takes number 4 as if it had loaded the series before d was issued and removed.
    first_spare = spare_path(4)
    by_hand(books => {
      books.remove("FT/000004.json")
      books.rename(first_spare, ".aside")
    })

    expect submit(draft("e")) == printed(4)
    by_hand(books => books.rename(".aside", first_spare))
    report = audit().stdout
    expect report.contains("FT/000004.json was removed, and then its number was taken again\n")
    expect report.contains("  order d of ") and report.contains("  order e of ")
    expect submit(draft("f")).exit_code == 4
  })
}

// The books as `cp -r books/* new` and then `init` leave them.
fn with_copied_invoices(scene: fn()) {
  with_bare_folder(() => {
    for at, order in ["a", "b", "c"] { write_file("books/FT/00000{at + 1}.json", draft(order)) }
    expect init() == CommandResult {}
    scene()
  })
}

fn lost_register(last: Int) -> CommandResult {
  damage_report(["FT: the last number is {last}", "FT has lost its register", "1 problem"])
}

test "a copy that left the register behind doesn't pass the audit" {
  with_copied_invoices(() => {
    expect audit() == lost_register(3)
    by_hand(books => books.remove("FT/000003.json"))
    expect audit() == lost_register(2)
  })
}

test "neither init, a refusal nor a file in its place hides a lost register" {
  with_copied_invoices(() => {
    expect submit(draft("z", series: "NC")) == printed(1)
    report = damage_report([
      "FT: the last number is 3",
      "FT has lost its register",
      "NC: the last number is 1",
      "1 problem",
    ])
    expect init() == CommandResult {} and audit() == report
    for text in [
      draft("a", cents: 1),
      draft("d", "2027-01-30"),
      draft("d", "2072-01-31"),
      draft("z"),
    ] {
      expect submit(text).exit_code == 1 and audit() == report
    }

    write_file("books/.register/FT", "")
    expect audit() == report
  })
}

test "a new order or a retry rebuilds a lost register, which then guards the latest invoice" {
  (order, number) = each(("a", 1), ("d", 4))
  with_copied_invoices(() => {
    expect submit(draft(order)) == printed(number) and audit().exit_code == 0
    by_hand(books => books.remove("FT/000003.json"))
    expect audit().stdout.contains("FT/000003.json is missing\n  order c of ")
  })
}

// Each is the first of its own series, which its retry has then registered.
fn add_by_hand(series: Str, text: Str) {
  write_file("books/{series}/000001.json", text)
  expect submit(text) == printed(1)
}

fn with_chain_added_by_hand(scene: fn()) {
  with_books(() => {
    add_by_hand("FT", draft("a", "2027-01-29"))
    add_by_hand("NC", credit_note("FT/000001.json", "2027-01-30"))
    add_by_hand("FR", replacement("FT/000001.json", "2027-01-31", "FR"))
    scene()
  })
}

fn problems_found() -> List<Text> {
  audit().stdout.lines().filter(line => not line.contains("the last number")).map(line => "{line}")
}

test "a corrected order passes the audit, and losing its register is its only problem" {
  with_chain_added_by_hand(() => {
    expect audit().exit_code == 0
    series = each("FR", "FT", "NC")
    by_hand(books => books.remove_tree(".register/{series}"))
    expect problems_found() == ["{series} has lost its register", "1 problem"]
  })
}

test "a correction that breaks a rule is named, by the audit and by history" {
  follows_nothing = "that follows nothing that was issued for its order"
  (text, problem) = each(
    (credit_note("FT/000001.json", series: "X"), "repeats the credit note NC/000001.json"),
    (replacement("FT/000001.json", series: "X"), "repeats the replacement FR/000001.json"),
    (
      credit_note("FR/000001.json", "2027-01-30", "X"),
      "is dated before FR/000001.json, which it follows",
    ),
    (credit_note("FT/000002.json", series: "X"), "is a credit note {follows_nothing}"),
    (credit_note("NC/000001.json", series: "X"), "is a credit note {follows_nothing}"),
    (credit_note("B/000001.json", series: "X"), "is a credit note {follows_nothing}"),
    (credit_note("X/000001.json", series: "X"), "is a credit note {follows_nothing}"),
    (replacement("FR/000001.json", series: "X"), "is a replacement {follows_nothing}"),
  )

  with_chain_added_by_hand(() => {
    add_by_hand("B", draft("b", series: "B"))
    write_file("books/X/000001.json", text)
    by_hand(books => books.make_folders(".register/X"))

    // Its retry registers it, which hides nothing.
    for _ in 0..2 {
      expect problems_found() == ["X/000001.json {problem}", "1 problem"]
      result = history()
      expect result.exit_code == 4 and result.stderr == "invoices: X/000001.json {problem}\n"
      expect result.stdout.lines().size == 4
      expect submit(text) == printed(1)
    }
  })
}

test "a replacement's date is held to its credit note's, and not just to its invoice's" {
  with_books(() => {
    add_by_hand("FT", draft("a", "2027-01-29"))
    add_by_hand("NC", credit_note("FT/000001.json"))
    add_by_hand("FR", replacement("FT/000001.json", "2027-01-30", "FR"))
    expect problems_found()
      == ["FR/000001.json is dated before NC/000001.json, which it follows", "1 problem"]
  })
}

test "documents that only follow each other don't pass" {
  with_books(() => {
    add_by_hand("FT", replacement("FT/000001.json"))
    add_by_hand("NC", credit_note("FT/000001.json"))
    expect audit().exit_code == 4 and history().stdout.lines().size == 2
  })
}

test "a removed document was still issued, so those that follow it aren't blamed" {
  path = "{each("FR", "FT", "NC")}/000001.json"
  with_chain_added_by_hand(() => {
    by_hand(books => books.remove(path))
    problems = problems_found()
    expect problems.size == 3 and problems[0] == "{path} is missing" and problems[2] == "1 problem"
  })
}

test "a file that can't be read is reported once, and corrections are still checked" {
  with_chain_added_by_hand(() => {
    write_file("books/FT/000002.json", draft("b"))
    by_hand(books => file_details.set_metadata(books, "FT/000002.json", mode: 0))
    write_file("books/NC/000002.json", credit_note("FT/000001.json"))
    expect problems_found() == [
      "FT/000002.json can't be read: access is denied",
      "NC/000002.json repeats the credit note NC/000001.json",
      "2 problems",
    ]
  })
}
