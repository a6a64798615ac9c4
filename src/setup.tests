// Which folders count as books.
import server/scenarios { run_command }
import ./office { draft, failed, names_in, printed, submit, with_books }

with scenarios

test "a series' own folder isn't taken for the books" {
  command = each("issue books/FT -", "audit books/FT")
  with_books(() => {
    for order in ["PO-1", "PO-2"] { expect submit(draft(order)).exit_code == 0 }
    expect run_command(command, input: draft("PO-1")) == failed(
      2,
      `"books/FT" has no register; if it's the right folder, set it up with "invoices init"`,
    )

    expect names_in("FT") == ["000001.json", "000002.json"]
    expect submit(draft("PO-3")) == printed(3)
  })
}
