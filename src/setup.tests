// Which folders count as books.
import file_details
import io
import sim
import tasks
import server/scenarios { CommandResult, main_host, power_loss, run_command, write_file }
import ./office {
  all_paths, audit, by_hand, draft, failed, init, names_in, printed, submit, with_bare_folder,
  with_books,
}

with scenarios

fn no_register(folder: Str) -> CommandResult {
  advice = `if it's the right folder, set it up with "invoices init"`
  failed(2, "\"{folder}\" has no register; {advice}")
}

test "a series' own folder isn't taken for the books" {
  command = each("issue books/FT -", "audit books/FT")
  with_books(() => {
    for order in ["PO-1", "PO-2"] { expect submit(draft(order)).exit_code == 0 }
    expect run_command(command, input: draft("PO-1")) == no_register("books/FT")
    expect names_in("FT") == ["000001.json", "000002.json"]
    expect submit(draft("PO-3")) == printed(3)
  })
}

test "a folder with no register is left as it is, even by a retry" {
  command = each("issue books -", "audit books")
  with_bare_folder(() => {
    if each(false, true) {
      for path in ["FT/000001.json", ".pending/dead"] { write_file("books/{path}", draft("a")) }
    }

    paths = all_paths()
    expect run_command(command, input: draft(each("a", "b"))) == no_register("books")
    expect all_paths() == paths
  })
}

test "init outlasts a power cut, even in a folder that was only just made" {
  with_bare_folder(() => {
    main_host().run_function(() => {
      io.remove("books")
      io.make_folders("books", durable: false)
    })

    expect init() == CommandResult {}
    power_loss()
    expect all_paths() == [".register"]
  })
}

test "whatever fails under init, it can be run again, and what it finished outlasts a power cut" {
  with_bare_folder(() => {
    if simulate(() => init()).exit_code != 0 { expect init() == CommandResult {} }
    power_loss()
    expect all_paths() == [".register"]
  })
}

test "repeating init changes nothing, even if a series is named like an invoice" {
  with_books(() => {
    expect submit(draft("a", series: each("FT", "000001.json"))) == printed(1)
    write_file("books/{each("draft.json", "17.json")}", draft("b"))
    paths = all_paths()
    expect init() == CommandResult {} and all_paths() == paths
  })
}

test "init is harmless beside writers, and beside itself" {
  with_books(() => {
    (numbers, setups) = simulate(
      only: [],
      () => tasks.all(
        () => tasks.map_index(2, at => submit(draft("order {at}")).stdout),
        () => tasks.map_index(2, _ => init()),
      ),
    )

    expect setups.all(setup => setup == CommandResult {})
    expect numbers.sorted() == ["1\n", "2\n"] and audit().exit_code == 0
  })
}

test "init refuses a missing folder, a file, and a folder that holds an invoice" {
  with_books(() => {
    for order in ["a", "b"] { expect submit(draft(order)).exit_code == 0 }
    by_hand(books => books.remove("FT/000001.json"))
    paths = all_paths()
    expect run_command("init books/new") == failed(2, `"books/new": no such file or folder`)
    expect run_command("init books/FT/000002.json").exit_code == 2
    expect run_command("init books/FT")
      == failed(2, `"books/FT" holds 000002.json, so it's a series and not the books`)
    expect all_paths() == paths
  })
}

test "no command takes a file or a link for the register" {
  with_bare_folder(() => {
    by_hand(books => {
      books.make_folders("elsewhere")
      if each(false, true) {
        file_details.make_symlink_below(books, ".register", "elsewhere")
      } else {
        books.save(".register", "")
      }
    })

    expect (init().exit_code, submit(draft("a")).exit_code, audit().exit_code) == (4, 4, 3)
    expect all_paths() == [".register", "elsewhere"]
  })
}

test "a copied series is set up, turns two slips away, and goes on from its last number" {
  with_bare_folder(() => {
    write_file("books/FT/000001.json", draft("PO-1", "2025-01-30"))
    expect run_command("issue books/FT -", input: draft("PO-2")) == no_register("books/FT")
    expect audit() == no_register("books")
    expect init() == CommandResult {}
    expect audit().stdout == "FT: the last number is 1\nFT has lost its register\n1 problem\n"
    expect submit(draft("Enc/São João-7", "2072-01-31")).exit_code == 1
    expect submit(draft(`\ufeffPO-1`, "2025-01-30")).exit_code == 2
    expect submit(draft("Enc/São João-7", "2025-01-31")) == printed(2)
  })
}
