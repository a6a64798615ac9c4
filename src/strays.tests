// Strays: files that are put into a closed series after its last number.
import server/scenarios { CommandResult, write_file }
import ./office {
  all_paths, audit, by_hand, close, closed, closed_at_two, credit_note, draft, failed, history,
  interleave, names_in, operations, printed, replacement, submit, with_books, write_old_invoice,
}

with scenarios

// Orders b and c are in FT, which leaves order a for a stray file.
fn with_closed_series(scene: fn()) {
  with_books(() => {
    expect submit(draft("b")) == printed(1) and submit(draft("c")) == printed(2)
    expect close() == printed(2)
    scene()
  })
}

fn added(path: Str) -> Text { "{path} was added after {path.cut('/').0} was closed" }

test "two strays are never issued, and all is as before once they're removed" {
  with_closed_series(() => {
    paths = all_paths()
    write_file("books/FT/000003.json", draft("a"))
    expect submit(draft("a")) == closed()
    expect submit(credit_note("FT/000003.json")) == failed(1, "refused: {added("FT/000003.json")}")
    write_file("books/FT/000005.json", draft("e"))
    expect close() == printed(2) and submit(draft("b")) == printed(1)
    expect audit() == CommandResult {
      exit_code: 4,
      stdout: "{closed_at_two}{added("FT/000003.json")}\n{added("FT/000005.json")}\n2 problems\n",
    }

    expect history() == CommandResult {
      ..failed(4, added("FT/000003.json")),
      stdout: "FT/000003.json 2027-01-31 standing\n",
    }

    expect submit(draft("a", series: "FR"))
      == failed(1, "refused: order a is already FT/000003.json, with different contents")

    by_hand(books => for name in ["000003.json", "000005.json"] { books.remove("FT/{name}") })
    expect all_paths() == paths and audit().exit_code == 0
    expect close() == printed(2) and submit(draft("b")) == printed(1)
    expect submit(draft("a", series: "FR")) == printed(1)
  })
}

test "a stray credit note allows no replacement" {
  with_closed_series(() => {
    expect submit(draft("a", series: "FR")) == printed(1)
    write_file("books/FT/000003.json", credit_note("FR/000001.json", series: "FT"))
    expect submit(replacement("FR/000001.json", series: "FR"))
      == failed(1, "refused: {added("FT/000003.json")}")
  })
}

type Contents = new_order | old_order | backdated | credit | rebill | rubbish | folder

// The last of these stands for the highest number that there is.
type Place = Int where 3 <= it <= 7

type Strays = List<(Place, Contents)> where 1 <= it.size <= 4

fn Contents.text(self) -> Text? {
  match self {
    :new_order => draft("e")
    :old_order => draft("b", cents: 999)
    :backdated => draft("f", "2027-01-01")
    :credit => credit_note("FT/000001.json", series: "FT").replace(`"a"`, `"b"`)
    :rebill => replacement("FT/000001.json").replace(`"a"`, `"b"`)
    :rubbish | :folder => none
  }
}

fn path(place: Place) -> Text {
  "FT/{(if place == 7 { Int.max_value() } else { place }).zero_pad(6)}.json"
}

fn records() -> List<Text> { names_in(".register/FT").filter(name => name != "closed") }

test "whatever is put past the last number, the series is as it was closed" (
  drawn: Strays,
  has_lost_register: Bool,
) {
  set_time_limit(120s)
  strays = Map.of_pairs(drawn.sorted_by(stray => stray.0))
  with_closed_series(() => {
    (paths, registered) = (all_paths(), records())
    if has_lost_register { by_hand(books => books.remove_tree(".register/FT")) }
    for place, contents in strays {
      by_hand(books => match contents {
        :folder => books.make_folders(path(place))
        else => books.save(path(place), contents.text() else "rubbish")
      })
    }

    expect submit(draft("b")) == printed(1) and submit(draft("c")) == printed(2)
    for _, contents in strays {
      if contents.text() is some(text) { expect submit(text) == closed() }
    }

    for place in 3..=7 {
      for order in ["a", "b", "e", "f"] {
        result = submit(credit_note(path(place)).replace(`"a"`, "\"{order}\""))
        expect result.exit_code == 1 and result.stderr.contains(path(place))
      }
    }

    expect close() == printed(2) and records() == registered
    lines = strays.keys().map(place => "{added(path(place))}\n").join("")
    verdict = strays.size.with_noun("problem", "problems")
    expect audit() == CommandResult { exit_code: 4, stdout: "{closed_at_two}{lines}{verdict}\n" }

    for place, _ in strays { by_hand(books => books.remove(path(place))) }
    expect all_paths().all(name => paths.has(name)) and audit().exit_code == 0
  })
}

test "nor does a command that was held up take in a file that's put there once it's closed" {
  set_time_limit(120s)
  (command, stray) =
    each(("retry", draft("a")), ("new", draft("z")), ("new", ""), ("close", draft("a")))
  with_books(() => {
    expect submit(draft("b")) == printed(1)
    (result, last) = interleave(
      each(1..=operations),
      () => match command {
        "retry" => submit(draft("b"))
        "new" => submit(draft("a"))
        else => close()
      },
      () => {
        last = close().stdout.trim().to_int() else panic("it wasn't closed")
        write_file("books/FT/00000{last + 1}.json", stray)
        last
      },
    )

    expect result == if command == "new" and last == 1 { closed() } else { printed(last) }
    expect records().size == last and close() == printed(last)
  })
}

test "a stray twin of a document isn't taken for the original, even if its series sorts first" {
  with_closed_series(() => {
    expect submit(draft("a", series: "GR")) == printed(1)
    expect submit(credit_note("GR/000001.json")) == printed(1)
    write_file("books/FT/000003.json", credit_note("GR/000001.json", series: "FT"))
    expect submit(replacement("GR/000001.json", series: "GR")) == printed(2)
    expect history().stderr == "invoices: {added("FT/000003.json")}\n"
    expect audit().stdout.ends_with("\n1 problem\n")
  })
}

test "a credit note that an earlier build accepted for a stray follows nothing, and leads nowhere" {
  with_closed_series(() => {
    write_file("books/FT/000003.json", draft("a"))
    write_file("books/NC/000001.json", credit_note("FT/000003.json"))
    expect submit(credit_note("FT/000003.json")) == printed(1)
    expect audit().stdout.contains("NC/000001.json is a credit note that follows nothing")
    expect submit(replacement("FT/000003.json", series: "FR"))
      == failed(1, "refused: {added("FT/000003.json")}")
  })
}

test "a file that an earlier build registered counts until its link is removed too" {
  with_closed_series(() => {
    spare = write_old_invoice("FT", "000003", draft("a"))
    write_file("books/FT/000004.json", draft("e"))
    expect submit(draft("a")) == printed(3) and submit(draft("e")) == closed()
    expect close() == printed(2) and history().exit_code == 0
    expect audit().stdout.contains(added("FT/000003.json"))

    by_hand(books => for name in ["000003.json", "000004.json"] { books.remove("FT/{name}") })
    expect close() == failed(4, "FT/000003.json is missing; audit the folder")
    expect audit().stdout.contains("is kept as {spare}\n")

    by_hand(books => books.remove(spare))
    expect audit().exit_code == 0 and close() == printed(2)
    expect submit(draft("a", series: "FR")) == printed(1)
  })
}
