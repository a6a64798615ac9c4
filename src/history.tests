// What `history` says of an order, whose documents are put in the folder by hand.
import file_details
import server/scenarios { CommandResult, main_host, run_command, write_file }
import ./office {
  all_paths, audit, by_hand, credit_note, draft, history, printed, replacement, submit,
  with_bare_folder, with_books,
}

with scenarios

// The chain runs against the order of the series' names.
fn with_corrected_order(is_registered: Bool, scene: fn()) {
  with_books(() => {
    for (path, text) in [
      ("NC/000001.json", draft("a", "2027-01-29", "NC")),
      ("FT/000001.json", credit_note("NC/000001.json", "2027-01-30", "FT")),
      ("FR/000001.json", replacement("NC/000001.json", "2027-01-31", "FR")),
    ] {
      write_file("books/{path}", text)
      if is_registered { expect submit(text) == printed(1) }
    }

    scene()
  })
}

const corrected = """
  NC/000001.json 2027-01-29 cancelled
  FT/000001.json 2027-01-30 credit note
  FR/000001.json 2027-01-31 standing

  """

test "history lists each document after the one that it follows, and changes nothing" {
  with_corrected_order(each(false, true), () => {
    write_file("books/FR/000002.json", draft("b", series: "FR"))
    paths = all_paths()
    expect history() == CommandResult { stdout: corrected }
    expect history("b") == CommandResult { stdout: "FR/000002.json 2027-01-31 standing\n" }
    expect history("A") == CommandResult { exit_code: 1 }
    expect all_paths() == paths
  })
}

test "a removed, altered or unreadable document is still listed, and then named" {
  path = "{each("NC", "FT", "FR")}/000001.json"
  problem =
    each("is missing", "has been altered since it was issued", "can't be read: access is denied")
  with_corrected_order(true, () => {
    by_hand(books => {
      text = books.read_text(path)
      books.remove(path)
      if problem != "is missing" { books.save(path, text.replace(`"a"`, `"b"`)) }
      if problem.starts_with("can't") { file_details.set_metadata(books, path, mode: 0) }
    })

    expect history()
      == CommandResult { exit_code: 4, stdout: corrected, stderr: "invoices: {path} {problem}\n" }
  })
}

test "a chain that has lost a document and its record is listed, and isn't called sound" {
  with_corrected_order(false, () => {
    by_hand(books => books.remove("NC/000001.json"))
    result = history()
    expect result.exit_code == 4 and corrected.cut('\n').1 == result.stdout
    expect result.stderr.contains("FT/000001.json is a credit note that follows nothing")
  })
}

test "an order isn't called unbilled while a file that may be its invoice can't be read" {
  with_books(() => {
    write_file("books/FT/000001.json", draft("a"))
    by_hand(books => file_details.set_metadata(books, "FT/000001.json", mode: 0))
    expect history() == office.failed(4, "FT/000001.json can't be read: access is denied")
  })
}

test "history answers a wrong folder as the audit does" {
  with_bare_folder(() => {
    expect run_command("history boks a") == run_command("audit boks")
    expect history().exit_code == 2 and history() == audit()
    write_file("books/.register", "")
    expect history().exit_code == 3 and history() == audit()
  })
}

test "a failing disk never makes a history shorter in silence" {
  call = each(0..120)
  with_corrected_order(each(false, true), () => {
    main_host().edit_disk(disk => disk.failing_calls = [call])
    result = history()
    if call == 0 { expect result.exit_code == 3 }
    if call == 119 { expect result.exit_code == 0 }
    match result.exit_code {
      0 => expect result.stdout == corrected
      4 => expect result.stderr.contains("/000001.json can't be read")
      else => expect result.exit_code == 3 and result.stdout == ""
    }
  })
}
