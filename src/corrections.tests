// Credit notes and replacements, one command at a time.
import server/scenarios { write_file }
import ./office { all_paths, audit, draft, printed, submit, with_books, with_fields }

with scenarios

const malformed_fields: List<Text> = [
  `"cancels":"FT/000001.json","replaces":"FT/000001.json"`,
  `"cancels":"FT/1.json"`,
  `"replaces":1`,
  `"cancels":"FT/000001.json","cancels":"FT/000001.json"`,
]

test "a draft with both fields, or with no invoice's name in one, is rejected and leaves nothing" {
  with_books(() => {
    expect submit(with_fields(draft("a"), `"cancels":null,"replaces":null`)) == printed(1)
    paths = all_paths()
    text = draft(each("a", "b"), series: each("FT", "NC"))
    result = submit(with_fields(text, each(malformed_fields)))
    expect result.exit_code == 2 and result.stderr.contains(`"cancels"`)
    expect all_paths() == paths
  })
}

test "an old invoice with such fields keeps its order and its retry" {
  invoice = with_fields(draft("a"), each(malformed_fields))
  with_books(() => {
    write_file("books/FT/000001.json", invoice)

    // The first retry registers it.
    for _ in 0..2 {
      for series in ["FT", "NC"] { expect submit(draft("a", series: series)).exit_code == 1 }
      expect submit(invoice) == printed(1)
    }

    expect submit(draft("b")) == printed(2) and audit().exit_code == 0
  })
}
