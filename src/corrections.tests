// Credit notes and replacements, one command at a time.
import server/scenarios { write_file }
import ./office {
  all_paths, audit, by_hand, credit_note, draft, names_in, printed, replacement, submit, with_books,
  with_fields, write_old_invoice,
}

with scenarios

const malformed_fields: List<Text> = [
  `"cancels":"FT/000001.json","replaces":"FT/000001.json"`,
  `"cancels":"FT/1.json"`,
  `"replaces":1`,
  `"cancels":"FT/000001.json","cancels":"FT/000001.json"`,
]

test "a draft with both fields, or with no invoice's name in one, is rejected and leaves nothing" {
  with_books(() => {
    expect submit(with_fields(draft("a"), `"cancels":null,"replaces":null`)) == printed(1)
    paths = all_paths()
    text = draft(each("a", "b"), series: each("FT", "NC"))
    result = submit(with_fields(text, each(malformed_fields)))
    expect result.exit_code == 2 and result.stderr.contains(`"cancels"`)
    expect all_paths() == paths
  })
}

test "an old invoice with such fields keeps its order and its retry" {
  invoice = with_fields(draft("a"), each(malformed_fields))
  with_books(() => {
    write_file("books/FT/000001.json", invoice)

    // The first retry registers it.
    for _ in 0..2 {
      for series in ["FT", "NC"] { expect submit(draft("a", series: series)).exit_code == 1 }
      expect submit(invoice) == printed(1)
    }

    expect submit(draft("b")) == printed(2) and audit().exit_code == 0
  })
}

// The register's names are saved, so they can never change.
test "a correction's name in the register says what it does, and to which invoice" {
  with_books(() => {
    write_file("books/NC/000001.json", credit_note("FT/000001.json"))
    expect submit(credit_note("FT/000001.json")) == printed(1)
    expect names_in(".register/NC")[0].ends_with("_cancels_d2364857087770174e6ab3d51d315ccb")
  })
}

test "an old invoice that looks like a correction keeps its order, its retry and its copy" {
  invoice = each(credit_note("FR/000009.json", series: "FT"), replacement("FT/000001.json"))
  with_books(() => {
    spare = write_old_invoice("FT", "000001", invoice)
    expect submit(invoice) == printed(1) and audit().exit_code == 0
    expect submit(draft("a", series: each("FT", "NC"))).exit_code == 1
    by_hand(books => books.remove("FT/000001.json"))
    expect audit().stdout.contains("order a of 2027-01-31 is kept as {spare}\n")
  })
}
