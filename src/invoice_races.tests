// Several writers at once, and writers that are killed, lose power or meet a failing disk.
import tasks
import server/scenarios { CommandResult, check_concurrent, power_loss, write_file }
import ./office {
  audit, by_hand, draft, interleave, issued, kill_at, names_in, operations, printed, spare_path,
  submit, submit_together, with_books,
}

with scenarios

// What a second writer may bring while order b is being issued.
table Rival | order: Str | date: Str    | cents: Int {
  retry     | "b"        | "2027-01-30" | 100
  changed   | "b"        | "2027-01-30" | 999
  same_day  | "c"        | "2027-01-30" | 100
  earlier   | "c"        | "2027-01-29" | 100
  later     | "c"        | "2027-01-31" | 100
}

fn Rival.draft(self) -> Text { draft(@order, @date, cents: @cents) }

// Reads the date without the program's help. In this form, dates sort as text does.
fn date_in(text: Str) -> Text {
  text.cut_text(`"date":"`).1?.first_bytes(10) else panic("no date")
}

// Whatever else happened, a printed number has that writer's draft under it, every invoice is the
// whole of some draft, just once, and no date goes backward. Nor does the audit take a crash for a
// removal.
fn expect_promises_kept(texts: [Text], results: [CommandResult]) {
  expect audit().exit_code == 0
  invoices = issued()
  expect invoices.all(invoice => texts.has(invoice)) and Set.of(invoices).size == invoices.size
  expect invoices.map(invoice => date_in(invoice)).is_sorted()
  for at, result in results {
    if result.stdout.trim().to_int() is some(number) {
      expect invoices.get(number - 1) == texts[at]
    } else {
      expect result.exit_code != 0
    }
  }
}

test "two writers act as if one ran after the other, wherever the first is paused" {
  rival = each(Rival.all)
  with_books(() => {
    expect submit(draft("a", "2027-01-01")) == printed(1)
    write_file("first.json", draft("b", "2027-01-30"))
    write_file("second.json", rival.draft())
    check_concurrent("issue books first.json", "issue books second.json")
  })
}

test "four writers, two of them with the same order, share three numbers" {
  texts: List<Text> = [draft("a"), draft("b"), draft("a"), draft("c")]
  with_books(() => {
    results = simulate(only: [], () => submit_together(texts))
    expect results.all(result => result.exit_code == 0) and issued().size == 3
    expect_promises_kept(texts, results)
  })
}

test "whatever fails under one writer, its retry ends with one invoice that lasts" {
  with_books(() => {
    result = simulate(() => submit(draft("a")))
    expect_promises_kept([draft("a")], [result])

    expect submit(draft("a")) == printed(1)
    power_loss()
    expect issued() == [draft("a")]
    expect submit(draft("b")) == printed(2)
    expect names_in(".pending").is_empty()
  })
}

test "whatever fails under racing writers, there's no hole and no printed number is lost" {
  set_time_limit(120s)
  texts: List<Text> = [draft("a"), draft("b"), draft("a")]
  with_books(() => {
    results = simulate(() => submit_together(texts))
    power_loss()
    expect_promises_kept(texts, results)

    retries = texts.map(text => submit(text))
    expect retries.all(retry => retry.exit_code == 0) and issued().size == 2
    expect_promises_kept(texts, results)
    expect_promises_kept(texts, retries)
  })
}

test "whatever fails under two versions of an order, one is issued and the other uses no number" {
  set_time_limit(120s)
  texts: List<Text> = [draft("a"), draft("b"), draft("a", cents: 999)]
  with_books(() => {
    results = simulate(() => submit_together(texts))
    power_loss()
    retries = submit_together(texts)
    expect retries.map(retry => retry.exit_code) is [0, 0, 1] | [1, 0, 0]
    expect issued().size == 2
    expect_promises_kept(texts, results)
    expect_promises_kept(texts, retries)
  })
}

test "whatever fails, the audit names a removed invoice whose number was printed" {
  set_time_limit(120s)
  texts: List<Text> = [draft("a"), draft("b"), draft("b")]
  with_books(() => {
    results = simulate(() => submit_together(texts))
    power_loss()
    by_hand(books => books.remove_tree("FT"))
    report = audit().stdout
    for at, order in ["a", "b", "b"] {
      number = results[at].stdout.trim().to_int() else continue
      expect report.contains("FT/00000{number}.json is missing\n  order {order} of 2027-01-31 ")
    }
  })
}

// Each of these drafts, which have different orders, was issued unless a later date got in first.
fn expect_issued_or_overtaken(texts: [Text], results: [CommandResult]) {
  invoices = issued()
  for at, text in texts {
    if invoices.find(text) is some(position) {
      expect results[at] == printed(position + 1)
    } else {
      expect results[at].exit_code == 1 and results[at].stdout == ""
      expect invoices.any(invoice => date_in(invoice) > date_in(text))
    }
  }
}

fn drafts_of_january(days: [Int]) -> List<Text> {
  List.filled_by(days.size, at => draft("order {at}", "2027-01-{days[at]}"))
}

test "four writers with different dates are issued in date order, or refused" {
  set_time_limit(120s)
  texts = drafts_of_january(each([28, 29, 30, 31], [31, 30, 29, 28], [30, 29, 30, 31]))
  with_books(() => {
    results = simulate(only: [], () => submit_together(texts))
    expect_promises_kept(texts, results)
    expect_issued_or_overtaken(texts, results)
  })
}

test "whatever fails under writers with different dates, no date goes backward" {
  set_time_limit(120s)
  texts = drafts_of_january(each([29, 30, 31], [31, 30, 29]))
  with_books(() => {
    results = simulate(() => submit_together(texts))
    power_loss()
    expect_promises_kept(texts, results)

    retries = submit_together(texts)
    expect_promises_kept(texts, results)
    expect_promises_kept(texts, retries)
    expect_issued_or_overtaken(texts, retries)
  })
}

test "a dead writer's copy is cleared, and a live writer's is left" {
  with_books(() => {
    write_file("books/.pending/dead", "half a dra")
    write_file("books/.pending/live", "half a dra")
    lock = by_hand(books => books.open_to_write(".pending/live"))
    by_hand(_ => lock.lock())
    expect submit(draft("a")) == printed(1)
    expect names_in(".pending") == ["live"]

    by_hand(_ => lock.unlock())
    expect submit(draft("a")) == printed(1)
    expect names_in(".pending").is_empty()
  })
}

test "a paused writer that two others overtake is held to the latest date, not the first it meets" {
  operation = each(1..=operations)
  texts = drafts_of_january([30, 30, 31])
  with_books(() => {
    (first, others) =
      interleave(operation, () => submit(texts[0]), () => texts[1..].map(text => submit(text)))
    results = [first] + others
    expect_promises_kept(texts, results)
    expect_issued_or_overtaken(texts, results)
  })
}

test "a killed writer's date counts from the moment of its link, and not before" {
  operation = each(1..=operations)
  is_power_cut = each(false, true)
  texts = drafts_of_january([31, 30])
  with_books(() => {
    killed = kill_at(operation, () => submit(texts[0]))
    if is_power_cut { power_loss() }
    was_linked = not issued().is_empty()
    earlier = submit(texts[1])
    expect earlier.exit_code == if was_linked { 1 } else { 0 }
    expect_promises_kept(texts, [killed, earlier])
    expect_issued_or_overtaken(texts, [submit(texts[0]), earlier])
  })
}

test "a retry finishes a killed writer's work, so its number outlasts a power cut and a removal" {
  operation = each(1..=operations)
  with_books(() => {
    expect submit(draft("a")) == printed(1)
    kill_at(operation, () => submit(draft("b")))
    expect submit(draft("b")) == printed(2)
    power_loss()
    expect issued() == [draft("a"), draft("b")]
    by_hand(books => books.remove("FT/000002.json"))
    expect audit().stdout.contains("FT/000002.json is missing\n  order b of 2027-01-31 ")
  })
}

test "the invoice behind a refusal outlasts a power cut, even if its writer was killed" {
  operation = each(1..=operations)
  rival = each(draft("a", cents: 999), draft("a", series: "NC"), draft("b", "2027-01-30"))
  with_books(() => {
    kill_at(operation, () => submit(draft("a")))
    was_linked = not issued().is_empty()
    expect submit(rival).exit_code == if was_linked { 1 } else { 0 }
    power_loss()
    if was_linked { expect issued() == [draft("a")] }
  })
}

test "a writer whose copy is removed at any moment still issues it, once" {
  operation = each(1..=operations)
  with_books(() => {
    (result, _) = interleave(
      operation,
      () => submit(draft("a")),
      () => {
        for name in names_in(".pending") { by_hand(books => books.remove(".pending/{name}")) }
      },
    )

    expect result == printed(1) and issued() == [draft("a")]
  })
}

test "a number isn't given out twice, even if its invoice is removed in the middle of a race" {
  operation = each(1..=operations)
  with_books(() => {
    (first, second) = interleave(
      operation,
      () => submit(draft("a")),
      () => {
        result = submit(draft("b"))
        by_hand(books => books.remove("FT/{result.stdout.trim().pad_start(6, '0')}.json"))
        result
      },
    )

    expect first == printed(1) or first.exit_code == 4
    expect second.exit_code == 0 and second.stdout != first.stdout
  })
}

test "an order isn't given a second number, even if its invoice is removed and its place taken" {
  operation = each(1..=operations)
  with_books(() => {
    (retry, original) = interleave(
      operation,
      () => submit(draft("a")),
      () => {
        result = submit(draft("a"))

        // Order b takes number 1 as if it had loaded the series before a was issued and removed.
        spare = spare_path(1)
        by_hand(books => {
          books.remove("FT/000001.json")
          books.rename(spare, ".aside")
        })

        expect submit(draft("b")) == printed(1)
        by_hand(books => books.rename(".aside", spare))
        result
      },
    )

    expect original == printed(1) and audit().exit_code == 4
    expect retry == printed(1) or (retry.exit_code == 4 and retry.stdout == "")
  })
}

fn expect_one_winner(in_ft: CommandResult, in_nc: CommandResult) {
  expect (issued("FT").size, in_ft.exit_code, issued("NC").size, in_nc.exit_code) is (1, 0, 0, 1)
    | (0, 1, 1, 0)
}

test "one order in two series is issued once, wherever the first writer is paused" {
  operation = each(1..=operations)
  with_books(() => {
    (in_ft, in_nc) =
      interleave(operation, () => submit(draft("a")), () => submit(draft("a", series: "NC")))
    expect_one_winner(in_ft, in_nc)
  })
}

test "one order in two series is issued once, whatever fails" {
  set_time_limit(120s)
  texts: List<Text> = [draft("a"), draft("a", series: "NC")]
  with_books(() => {
    results = simulate(() => submit_together(texts))
    power_loss()
    retries = submit_together(texts)
    expect_one_winner(retries[0], retries[1])
    for at, result in results {
      if result.exit_code == 0 { expect retries[at] == printed(1) }
    }
  })
}

test "an audit beside writers finds nothing wrong" {
  with_books(() => {
    expect submit(draft("a")) == printed(1)
    (_, report) = simulate(
      only: [],
      () => tasks.all(() => submit_together([draft("b"), draft("c")]), () => audit()),
    )
    expect report.exit_code == 0
  })
}

test "a series' first writer never makes its register look lost, wherever it's stopped" {
  operation = each(1..=operations)
  with_books(() => {
    kill_at(operation, () => submit(draft("a")))
    expect audit().exit_code == 0

    // The kernel may write the series' folder out before anything else.
    by_hand(books => books.sync("FT"))
    power_loss()
    expect audit().exit_code == 0
  })
}

test "nor does a series that begins while an audit is paused" {
  operation = each(1..=operations)
  with_books(() => {
    by_hand(books => books.make_folders("FT"))
    (report, writer) = interleave(operation, () => audit(), () => submit(draft("a")))
    expect writer == printed(1)
    expect report.exit_code == 0
  })
}
