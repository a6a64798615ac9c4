// One command at a time, as a billing script sees it.
import file_details
import io
import unix { FileControl }
import server/scenarios {
  CommandResult, main_host, power_loss, remove_file, run_command, set_disk_fault, start_command,
  write_file,
}
import ./office {
  all_paths, audit, by_hand, draft, failed, history, init, issued, names_in, printed, spare_path,
  submit, with_bare_folder, with_books,
}

with scenarios

test "each series counts from 1, and an invoice is its draft's bytes" {
  with_books(() => {
    write_file("first.json", draft("a"))
    expect run_command("issue books first.json") == printed(1)
    expect submit(draft("b")) == printed(2)
    expect submit(draft("c", "2026-12-31", series: "NC")) == printed(1)
    expect issued() == [draft("a"), draft("b")]
    expect names_in(".pending").is_empty()
  })
}

test "a resubmitted order gets its number back, even on a full disk" {
  with_books(() => {
    expect submit(draft("a", "2027-01-30")) == printed(1)
    expect submit(draft("b")) == printed(2)
    set_disk_fault(:full)
    expect submit(draft("a", "2027-01-30")) == printed(1)
    expect submit(draft("c")).exit_code == 3
    set_disk_fault(:ok)
    expect issued().size == 2 and names_in(".pending").is_empty()
  })
}

test "a refusal uses up neither a number nor its reference" {
  with_books(() => {
    expect submit(draft("a")) == printed(1)
    expect submit(draft("a", cents: 101))
      == failed(1, "refused: order a is already FT/000001.json, with different contents")
    expect submit(draft("b", "2027-01-30"))
      == failed(1, "refused: 2027-01-30 is before 2027-01-31, the latest date in FT")
    expect submit(draft("b")) == printed(2)
  })
}

test "a bad draft or a mistyped folder changes nothing" {
  with_books(() => {
    expect submit(`{"series":"FT","date":"2027-01-31"}`)
      == failed(2, `can't read the draft: "order": is needed`)
    expect run_command("issue books absent.json").exit_code == 2
    expect run_command("issue boks -", input: draft("a"))
      == failed(2, `"boks": no such file or folder`)
    expect all_paths() == [".register"]
  })
}

test "a printed number outlasts a power cut, even in a folder that was only just made" {
  with_books(() => {
    main_host().run_function(() => {
      io.remove_tree("books")
      io.make_folders("books/.register", durable: false)
    })

    expect submit(draft("a")) == printed(1)
    power_loss()
    expect issued() == [draft("a")]
  })
}

test "a new folder outlasts a power cut when it's named through a link, too" {
  with_books(() => {
    main_host().run_function(() => {
      io.make_folders("years")
      file_details.make_symlink("years/2027", "current")
      io.sync(".")
      io.make_folders("years/2027/.register", durable: false)
    })

    expect run_command("issue current -", input: draft("a")) == printed(1)
    power_loss()
    expect run_command("issue current -", input: draft("b")) == printed(2)
  })
}

test "a hole that someone made isn't filled with another order" {
  with_books(() => {
    for order in ["a", "b"] { expect submit(draft(order)).exit_code == 0 }
    by_hand(books => books.remove("FT/000001.json"))
    expect submit(draft(each("a", "c"))) == failed(4, "FT/000001.json is missing; audit the folder")
    expect names_in("FT") == ["000002.json"]
  })
}

test "nothing is issued after a file that isn't an invoice of the series" {
  with_books(() => {
    write_file("books/FT/000001.json", each("", draft("a", series: "NC")))
    expect submit(draft("b"))
      == failed(4, "FT/000001.json isn't an invoice of this series; audit the folder")
  })
}

test "a number that nobody read can be asked for again" {
  with_books(() => {
    write_file("first.json", draft("a"))
    process = start_command("issue books first.json")
    process.close_output()
    expect process.wait_for_exit(1m) == 3
    expect submit(draft("a")) == printed(1)
  })
}

test "the latest invoice's number isn't reused when it, or its whole series, is removed" {
  with_books(() => {
    expect submit(draft("a")) == printed(1)
    by_hand(books => books.remove_tree(each("FT/000001.json", "FT")))
    expect submit(draft(each("a", "b"))) == failed(4, "FT/000001.json is missing; audit the folder")
    expect submit(draft("c", series: "NC")) == printed(1)
  })
}

test "a retry isn't told that an altered invoice is its own" {
  with_books(() => {
    expect submit(draft("a")) == printed(1)
    by_hand(books => {
      books.remove("FT/000001.json")
      books.save("FT/000001.json", draft("a", cents: 1))
    })

    expect submit(draft("a"))
      == failed(4, "FT/000001.json has been altered since it was issued; audit the folder")
    expect submit(draft("a", cents: 1)).exit_code == 1
  })
}

test "a register that's lost is rebuilt from the invoices" {
  with_books(() => {
    for order in ["a", "b"] { expect submit(draft(order)).exit_code == 0 }
    records = names_in(".register/FT")
    by_hand(books => books.remove_tree(".register"))
    expect init().exit_code == 0
    expect submit(draft("a")) == printed(1)
    expect records.size == 2 and names_in(".register/FT") == records
  })
}

test "an invoice that this user may not link is registered as a copy" {
  with_books(() => {
    write_file("books/FT/000001.json", draft("a"))
    FileControl.link_in.answer_next(:failed(:denied))
    expect submit(draft("a")) == printed(1)
    spare = spare_path(1)
    expect by_hand(books => books.read_text(spare)) == draft("a")
    expect by_hand(books => books.stat(spare)?.inode != books.stat("FT/000001.json")?.inode)
    expect names_in(".pending").is_empty()
  })
}

test "an order isn't billed again in another series, even if one of its two links is gone" {
  with_books(() => {
    expect submit(draft("a")) == printed(1)
    by_hand(books => books.remove_tree(each("nothing", "FT", ".register")))
    expect init().exit_code == 0
    expect submit(draft("a", series: "NC"))
      == failed(1, "refused: order a is already FT/000001.json, with different contents")
    expect names_in("NC").is_empty() and names_in(".pending").is_empty()
  })
}

test "other files in the folder, and damage in another series, hold nobody up" {
  with_books(() => {
    for path in ["README.txt", "FT/notes.txt", "FT-old/000001.json", "lost+found/1"] {
      write_file("books/{path}", "hello")
    }

    expect submit(draft("a")) == printed(1)
  })
}

test "an unrelated file in the register stops neither a writer nor the audit" {
  with_books(() => {
    expect submit(draft("a")) == printed(1)
    write_file("books/.register/{each("README.txt", "FT/README.txt")}", "Don't remove these.")
    expect submit(draft("b")) == printed(2)
    expect audit() == CommandResult { stdout: "FT: the last number is 2\nno problems\n" }
  })
}

test "an unrelated file where a new series' register belongs uses up no number" {
  with_books(() => {
    write_file("books/.register/FT", "")
    expect submit(draft("a")).stdout == ""
    expect issued().is_empty()

    by_hand(books => books.remove(".register/FT"))
    expect submit(draft("b")) == printed(1)
  })
}

test "a file or a link in a folder's place isn't taken for a failure that a retry would mend" {
  place = each("FT", ".pending", ".register", ".register/FT")
  is_link = each(false, true)
  with_books(() => {
    by_hand(books => {
      books.remove(place)
      if is_link {
        file_details.make_symlink_below(books, place, "elsewhere")
      } else {
        books.save(place, "")
      }
    })

    reason = if is_link {
      "it's a symbolic link, which isn't followed"
    } else {
      "it isn't a folder"
    }

    expect submit(draft("a")) == failed(
      4,
      "\"books/{place}\": {reason}; put the real folder back, or if there was none, move this",
    )

    by_hand(books => books.remove(place))
    expect init().exit_code == 0
    expect submit(draft("b")) == printed(1)
  })
}

test "a disk that fails isn't blamed on the draft or on the folder's name" {
  call = each(0..150)
  with_books(() => {
    write_file("first.json", draft("a"))
    main_host().edit_disk(disk => disk.failing_calls = [call])
    result = run_command("issue books first.json")
    if call == 149 { expect result == printed(1) }
    expect result.exit_code == if result.stdout == "1\n" { 0 } else { 3 }
  })
}

test "nor does an audit blame the folder's name for it" {
  call = each(0..20)
  with_books(() => {
    main_host().edit_disk(disk => disk.failing_calls = [call])
    result = audit()
    if call == 19 { expect result.exit_code == 0 }
    expect result.exit_code == if result.stdout == "no problems\n" { 0 } else { 3 }
  })
}

test "an old series that's moved away behind a link holds nobody up, and keeps its orders" {
  with_books(() => {
    expect submit(draft("a")) == printed(1)
    by_hand(books => {
      books.rename("FT", ".archive")
      file_details.make_symlink_below(books, "FT", ".archive")
    })

    expect submit(draft("b", series: "NC")) == printed(1)
    expect submit(draft("a", series: "NC")).exit_code == 1
    expect submit(draft("c"))
      == failed(4, "FT/000001.json isn't a plain file in its series' folder; audit the folder")
  })
}

test "a series can be as long as a folder's name, and a longer one is a bad draft" {
  with_books(() => {
    expect submit(draft("a".repeat(10_000), series: "F".repeat(255))) == printed(1)
    expect submit(draft("b", series: "F".repeat(256))).exit_code == 2
  })
}

const first_invoice = `{"series":"FT","date":"2025-01-30","order":"PO-1","total":"123.00"}` + "\n"

// The register's names are spelled out, since they're saved and so can never change.
fn with_saved_books(scene: fn()) {
  name = "000001_2025-01-30_515a3e1231a892d0f9ead5f916f7fcb2_68b49721566acbcb52c48f5c3fd77441"
  with_bare_folder(() => {
    for path in ["FT/000001.json", ".register/FT/{name}"] {
      write_file("books/{path}", first_invoice)
    }

    scene()
  })
}

test "saved books turn three drafts away, and then go on from their last number" {
  second = first_invoice.replace("PO-1", "PO-2")
  with_saved_books(() => {
    expect submit(first_invoice.replace("123", "999"))
      == failed(1, "refused: order PO-1 is already FT/000001.json, with different contents")
    expect submit(second.replace("01-30", "01-29"))
      == failed(1, "refused: 2025-01-29 is before 2025-01-30, the latest date in FT")
    malformed = submit(first_invoice.replace(`"total":"`, `"cancels":"FT/1.json","total":"-`))
    expect malformed.exit_code == 2 and malformed.stdout == ""
    expect malformed.stderr.contains("cancels")
    expect submit(second) == printed(2)
  })
}

test "an invoice that saved books have only in their register is missed by the audit and history" {
  name = "000002_2025-01-30_e4d23f74979529a32e70491fafe44681_10ffb5accb25872a259745485c869996"
  with_saved_books(() => {
    write_file("books/.register/FT/{name}", first_invoice.replace("PO-1", "PO-2"))
    expect audit() == CommandResult {
      exit_code: 4,
      stdout: """
        FT: the last number is 2
        FT/000002.json is missing
          order PO-2 of 2025-01-30 is kept as .register/FT/{name}
        1 problem

        """,
    }

    expect history("PO-2") == CommandResult {
      ..failed(4, "FT/000002.json is missing"),
      stdout: "FT/000002.json 2025-01-30 standing\n",
    }
  })
}
