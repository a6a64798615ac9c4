// Credit notes and replacements, one command at a time.
import server/scenarios { CommandResult, write_file }
import ./office {
  all_paths, audit, by_hand, credit_note, draft, failed, history, init, names_in, postdated,
  printed, refused, replacement, spare_path, submit, with_books, with_fields, write_old_invoice,
}

with scenarios

const malformed_fields: List<Text> = [
  `"cancels":"FT/000001.json","replaces":"FT/000001.json"`,
  `"cancels":"FT/1.json"`,
  `"replaces":1`,
  `"cancels":"FT/000001.json","cancels":"FT/000001.json"`,
]

test "a draft with both fields, or with no invoice's name in one, is rejected and leaves nothing" {
  with_books(() => {
    expect submit(with_fields(draft("a"), `"cancels":null,"replaces":null`)) == printed(1)
    paths = all_paths()
    text = draft(each("a", "b"), series: each("FT", "NC"))
    result = submit(with_fields(text, each(malformed_fields)))
    expect result.exit_code == 2 and result.stderr.contains(`"cancels"`)
    expect all_paths() == paths
  })
}

test "an old invoice with such fields keeps its order and its retry" {
  invoice = with_fields(draft("a"), each(malformed_fields))
  with_books(() => {
    write_file("books/FT/000001.json", invoice)

    // The first retry registers it.
    for _ in 0..2 {
      for series in ["FT", "NC"] { expect submit(draft("a", series: series)).exit_code == 1 }
      expect submit(invoice) == printed(1)
    }

    expect submit(draft("b")) == printed(2) and audit().exit_code == 0
  })
}

// The register's names are saved, so they can never change.
test "a correction's name in the register says what it does, and to which invoice" {
  with_books(() => {
    write_file("books/NC/000001.json", credit_note("FT/000001.json"))
    expect submit(credit_note("FT/000001.json")) == printed(1)
    expect spare_path(1, "NC").ends_with("_cancels_d2364857087770174e6ab3d51d315ccb")
  })
}

test "an old invoice that looks like a correction keeps its order, its retry and its spare" {
  invoice = each(credit_note("FR/000009.json", series: "FT"), replacement("FT/000001.json"))
  with_books(() => {
    spare = write_old_invoice("FT", "000001", invoice)
    expect submit(invoice) == printed(1) and audit().exit_code == 0
    expect submit(draft("a", series: each("FT", "NC"))).exit_code == 1
    by_hand(books => books.remove("FT/000001.json"))
    expect audit().stdout.contains("order a of 2027-01-31 is kept as {spare}\n")
  })
}

const wrong_invoice = `{"series":"FT","date":"2025-01-30","order":"PO-1","total":"1230.00"}` + "\n"

const its_spare =
  ".register/FT/000001_2025-01-30_515a3e1231a892d0f9ead5f916f7fcb2_d1dd52c91d17231e7b50f9a9a52d90e6"

const refund =
  `{"series":"NC","date":"2025-01-31","order":"PO-1","cancels":"FT/000001.json","total":"-1230.00"}`

const right_invoice =
  `{"series":"FT","date":"2025-01-31","order":"PO-1","replaces":"FT/000001.json","total":"123.00"}`

test "a wrong invoice is cancelled once, and its order is billed again" {
  with_books(() => {
    for path in ["FT/000001.json", its_spare] { write_file("books/{path}", wrong_invoice) }
    expect submit(right_invoice)
      == refused("FT/000001.json isn't cancelled, so it can't be replaced")
    expect submit(refund) == printed(1)
    expect submit(refund.replace("NC", "NC2"))
      == refused("FT/000001.json already has a different credit note, NC/000001.json")
    expect submit(right_invoice) == printed(2)
    expect submit(wrong_invoice) == printed(1)
    expect history("PO-1") == CommandResult {
      stdout: """
        FT/000001.json 2025-01-30 cancelled
        NC/000001.json 2025-01-31 credit note
        FT/000002.json 2025-01-31 standing

        """,
    }

    expect audit() == CommandResult {
      stdout: "FT: the last number is 2\nNC: the last number is 1\nno problems\n",
    }
  })
}

test "an invoice that was removed can't be cancelled" {
  with_books(() => {
    write_file("books/{its_spare}", wrong_invoice)
    expect submit(refund) == failed(4, "FT/000001.json is missing; audit the folder")
  })
}

// Order a has been corrected once, and order b is FT/000003.json.
fn with_replaced_invoice(scene: fn()) {
  with_books(() => {
    expect submit(draft("a", "2027-01-28")) == printed(1)
    expect submit(credit_note("FT/000001.json", "2027-01-29", "CN")) == printed(1)
    expect submit(replacement("FT/000001.json", "2027-01-30")) == printed(2)
    expect submit(draft("b", "2027-01-30")) == printed(3)
    scene()
  })
}

fn lose_register() {
  by_hand(books => books.remove_tree(".register"))
  expect init().exit_code == 0
}

test "each refusal names the file in the way and uses no number, with or without the register" {
  (text, reason) = each(
    (credit_note("FT/000004.json"), "FT/000004.json was never issued"),
    (replacement("X/000001.json"), "X/000001.json was never issued"),
    (credit_note("FT/000003.json"), "FT/000003.json belongs to another order, and not to a"),
    (credit_note("CN/000001.json"), "CN/000001.json is a credit note, and not an invoice"),
    (replacement("CN/000001.json"), "CN/000001.json is a credit note, and not an invoice"),
    (replacement("FT/000002.json"), "FT/000002.json isn't cancelled, so it can't be replaced"),
    (
      credit_note("FT/000001.json", series: each("CN", "NC")),
      "FT/000001.json already has a different credit note, CN/000001.json",
    ),
    (
      replacement("FT/000001.json", series: each("FT", "NC")),
      "FT/000001.json already has a different replacement, FT/000002.json",
    ),
    (
      credit_note("FT/000002.json", "2027-01-29"),
      "FT/000002.json is dated 2027-01-30, so what follows it can't be dated before, on 2027-01-29",
    ),
    (
      draft("a", series: each("CN", "FT", "NC")),
      "order a is already FT/000001.json, with different contents",
    ),
  )

  with_replaced_invoice(() => {
    if each(false, true) { lose_register() }
    paths = all_paths()
    expect submit(text) == refused(reason)
    expect all_paths() == paths
  })
}

test "the old rules on dates hold for corrections" {
  with_replaced_invoice(() => {
    expect submit(credit_note("FT/000002.json", "2072-01-31"))
      == postdated("2072-01-31", "2027-02-07")
    expect submit(draft("c", series: "NC")) == printed(1)
    expect submit(credit_note("FT/000002.json", "2027-01-30"))
      == refused("2027-01-30 is before 2027-01-31, the latest date in NC")
  })
}

test "an invoice's credit note counts after it's removed, and so does a replacement without one" {
  with_replaced_invoice(() => {
    by_hand(books => books.remove("CN/000001.json"))
    expect submit(credit_note("FT/000001.json"))
      == refused("FT/000001.json already has a different credit note, CN/000001.json")
    lose_register()
    expect submit(credit_note("FT/000001.json"))
      == refused("FT/000002.json has replaced that invoice, so it already had a credit note")
  })
}

test "a hole isn't taken for an invoice that was never issued" {
  with_replaced_invoice(() => {
    lose_register()
    by_hand(books => books.remove("FT/000002.json"))
    expect submit(credit_note("FT/000002.json"))
      == failed(4, "FT/000002.json is missing; audit the folder")
  })
}

test "an old invoice can be corrected, whatever its reference and its fields" {
  with_books(() => {
    fields = each(malformed_fields + [`"cancels":"FT/000001.json"`, `"replaces":"FT/000002.json"`])
    _ = write_old_invoice("FT", "000001", with_fields(draft("a"), fields))
    expect submit(credit_note("FT/000001.json")) == printed(1)
    expect submit(replacement("FT/000001.json")) == printed(2)
    expect history().stdout.starts_with("FT/000001.json 2027-01-31 cancelled\n")

    write_file("books/FT/000003.json", draft(`\ufeffa`))
    expect submit(credit_note("FT/000003.json").replace(`"a"`, `"\ufeffa"`)) == printed(2)
    expect submit(replacement("FT/000003.json").replace(`"a"`, `"\ufeffa"`)) == printed(4)
    expect submit(credit_note("FT/000002.json").replace(`"a"`, `"\ufeffa"`)).exit_code == 1
    expect audit().exit_code == 0
  })
}

test "an old invoice that's taken for a credit note keeps its order and its retry, and can be mended" {
  invoice = credit_note("FR/000001.json", series: "FT")
  with_books(() => {
    spare = write_old_invoice("FT", "000001", invoice)
    lose_register()
    for _ in 0..2 {
      expect submit(draft("a", series: each("FT", "NC")))
        == refused("order a is already FT/000001.json, with different contents")
      expect submit(invoice) == printed(1)
    }

    expect audit().stdout.contains("FT/000001.json is a credit note that follows nothing")
    rebuilt = spare_path(1)
    by_hand(books => books.rename(rebuilt, spare))
    expect submit(credit_note("FT/000001.json")) == printed(1) and audit().exit_code == 0
  })
}

test "a correction that an old build has registered again is still a correction" {
  with_books(() => {
    expect submit(draft("a")) == printed(1)
    expect submit(credit_note("FT/000001.json")) == printed(1)
    spare = spare_path(1, "NC")
    write_file("books/{spare.cut_text("_cancels_").0}", credit_note("FT/000001.json"))
    expect submit(draft("b", series: "NC")) == printed(2)
    expect submit(replacement("FT/000001.json")) == printed(2) and audit().exit_code == 0
  })
}

test "an order that was billed twice by hand can lose one invoice, and not get it back" {
  with_books(() => {
    expect submit(draft("a")) == printed(1)
    write_file("books/FR/000001.json", draft("a", series: "FR"))
    expect submit(credit_note("FR/000001.json")) == printed(1)
    expect submit(replacement("FR/000001.json"))
      == refused("FT/000001.json still stands for order a")
  })
}

test "a replacement that has left no trace isn't made again while a later one stands" {
  with_replaced_invoice(() => {
    expect submit(credit_note("FT/000002.json")) == printed(1)
    expect submit(replacement("FT/000002.json", series: "FR")) == printed(1)
    lose_register()
    by_hand(books => books.remove("FT/000002.json"))
    expect submit(replacement("FT/000001.json", series: "NC"))
      == refused("FR/000001.json still stands for order a")
  })
}

test "an invoice whose writer didn't register it is guarded once it's cancelled" {
  with_books(() => {
    expect submit(draft("b")) == printed(1)
    write_file("books/FT/000002.json", draft("a"))
    expect submit(credit_note("FT/000002.json")) == printed(1)
    by_hand(books => books.remove("FT/000002.json"))
    expect audit().stdout.contains("FT/000002.json is missing\n  order a of ")
    expect submit(draft("c")) == failed(4, "FT/000002.json is missing; audit the folder")
  })
}

test "cancelling an invoice doesn't hide that its series has lost its register" {
  with_books(() => {
    expect submit(draft("b", series: "FR")) == printed(1)
    write_file("books/FT/000001.json", draft("a"))
    expect submit(credit_note("FT/000001.json")) == printed(1)
    lines = "FT: the last number is 1\nFT has lost its register\nNC: the last number is 1\n"
    expect audit()
      == CommandResult { exit_code: 4, stdout: "FR: the last number is 1\n{lines}1 problem\n" }
  })
}

test "another invoice that's missing from its series doesn't hold up a credit note" {
  with_books(() => {
    expect submit(draft("b")) == printed(1)
    write_file("books/FT/000002.json", draft("a"))
    by_hand(books => books.remove("FT/000001.json"))
    expect submit(credit_note("FT/000002.json")) == printed(1)
    expect names_in(".register/FT").size == 2
  })
}
