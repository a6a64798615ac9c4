// Files that are put into a closed series after its last number.
import server/scenarios { CommandResult, write_file }
import ./office {
  all_paths, audit, by_hand, close, closed, credit_note, draft, failed, history, names_in, printed,
  replacement, submit, with_books,
}

with scenarios

const closed_at_two = "FT: closed, and the last number is 2\n"

// Orders b and c are in FT, which leaves order a for a stray file.
fn with_closed_series(scene: fn()) {
  with_books(() => {
    expect submit(draft("b")) == printed(1) and submit(draft("c")) == printed(2)
    expect close() == printed(2)
    scene()
  })
}

fn added(path: Str) -> Text { "{path} was added after {path.cut('/').0} was closed" }

test "the ticket's two files are never issued, and all is as before once they're removed" {
  with_closed_series(() => {
    paths = all_paths()
    write_file("books/FT/000003.json", draft("a"))
    expect submit(draft("a")) == closed()
    expect submit(credit_note("FT/000003.json")) == failed(1, "refused: {added("FT/000003.json")}")
    write_file("books/FT/000005.json", draft("e"))
    expect close() == printed(2) and submit(draft("b")) == printed(1)
    expect audit() == CommandResult {
      exit_code: 4,
      stdout: "{closed_at_two}{added("FT/000003.json")}\n{added("FT/000005.json")}\n2 problems\n",
    }

    expect history() == CommandResult {
      ..failed(4, added("FT/000003.json")),
      stdout: "FT/000003.json 2027-01-31 standing\n",
    }

    expect submit(draft("a", series: "FR"))
      == failed(1, "refused: order a is already FT/000003.json, with different contents")

    by_hand(books => for name in ["000003.json", "000005.json"] { books.remove("FT/{name}") })
    expect all_paths() == paths and audit().exit_code == 0
    expect close() == printed(2) and submit(draft("b")) == printed(1)
    expect submit(draft("a", series: "FR")) == printed(1)
  })
}

test "a stray credit note allows no replacement" {
  with_closed_series(() => {
    expect submit(draft("a", series: "FR")) == printed(1)
    write_file("books/FT/000003.json", credit_note("FR/000001.json", series: "FT"))
    expect submit(replacement("FR/000001.json", series: "FR"))
      == failed(1, "refused: {added("FT/000003.json")}")
  })
}
