// Closing a series beside running writers, and under kills, power cuts and a failing disk.
import tasks
import server/scenarios { CommandResult, check_all_or_nothing, power_loss }
import ./office {
  audit, by_hand, close, closed, credit_note, draft, init, interleave, issued, keep_only_files,
  kill_at, names_in, operations, printed, submit, submit_together, with_books,
}

with scenarios

fn with_one_invoice(scene: fn()) {
  with_books(() => {
    expect submit(draft("a")) == printed(1)
    scene()
  })
}

// Leaves what a `close` does if it's killed just after making its mark.
fn begin_closing() {
  by_hand(books => books.make_folders(".register/FT/closed", durable: false))
}

fn closed_report(last: Int) -> CommandResult {
  CommandResult { stdout: "FT: closed, and the last number is {last}\nno problems\n" }
}

fn expect_closed_for_good(last: Int) {
  power_loss()
  expect issued().size == last and audit() == closed_report(last)
  expect submit(draft("late")) == closed() and close() == printed(last)
}

test "a paused writer is counted or refused, and close doesn't wait for it" {
  set_time_limit(120s)
  text = each(draft("b"), credit_note("FT/000001.json", series: "FT"))
  with_one_invoice(() => {
    (writer, (closer, at_the_time)) =
      interleave(each(1..=operations), () => submit(text), () => (close(), issued().size))
    expect closer == printed(at_the_time)
    expect writer == if at_the_time == 2 { printed(2) } else { closed() }
    expect names_in(".pending").is_empty()
    expect_closed_for_good(at_the_time)
  })
}

test "a paused close counts what's issued meanwhile, and holds up no series and no other close" {
  set_time_limit(120s)
  with_one_invoice(() => {
    (first, (writer, second)) = interleave(
      each(1..=operations),
      () => close(),
      () => {
        writer = submit(draft("b"))
        expect audit().exit_code == 0
        second = close()
        expect submit(credit_note("FT/000001.json")) == printed(1)
        (writer, second)
      },
    )

    last = issued().size
    expect writer == if last == 2 { printed(2) } else { closed() }
    expect first == printed(last) and second == first
  })
}

test "close leaves the copy of another series' writer alone" {
  set_time_limit(120s)
  with_one_invoice(() => {
    (writer, _) = interleave(
      each(1..=operations),
      () => submit(draft("b", series: "FT2")),
      () => {
        copies = names_in(".pending")
        expect close() == printed(1) and names_in(".pending") == copies
      },
    )

    expect writer == printed(1)
  })
}

test "a killed writer's invoice that close has counted outlasts a power cut, with its record" {
  set_time_limit(120s)
  with_one_invoice(() => {
    kill_at(each(1..=operations), () => submit(draft("b")))
    last = issued().size
    expect close() == printed(last)
    power_loss()
    expect names_in(".register/FT").count(name => name != "closed") == last
    expect_closed_for_good(last)
    expect submit(draft("b")) == if last == 2 { printed(2) } else { closed() }
  })
}

test "once a draft is refused by a half-closed series, its paused twin can't be issued" {
  set_time_limit(120s)
  with_one_invoice(() => {
    (first, second) = interleave(
      each(1..=operations),
      () => submit(draft("b")),
      () => {
        begin_closing()
        submit(draft("b"))
      },
    )

    expect first == second and first == if issued().size == 2 { printed(2) } else { closed() }
    if second == closed() { expect_closed_for_good(1) }
  })
}

test "the audit doesn't call a half-closed series closed while a writer can still add to it" {
  set_time_limit(120s)
  with_one_invoice(() => {
    (_, report) = interleave(
      each(1..=operations),
      () => submit(draft("b")),
      () => {
        begin_closing()
        audit()
      },
    )

    expect report.exit_code == 0 and audit() == closed_report(issued().size)
    if report.stdout.contains("closed") { expect report == audit() }
  })
}

test "a paused audit finds nothing wrong with a series that grows and is closed meanwhile" {
  with_one_invoice(() => {
    (report, others) =
      interleave(each(1..=operations), () => audit(), () => [submit(draft("b")), close()])
    expect report.exit_code == 0 and others.all(result => result == printed(2))
    if report.stdout.contains("closed") { expect report == closed_report(2) }
  })
}

test "a killed close never leaves a series closed without its only invoice" {
  set_time_limit(120s)
  with_books(() => {
    // As a writer leaves it that's killed just after its link.
    by_hand(books => {
      for path in ["FT", ".register/FT"] { books.make_folders(path) }
      file = books.create_new("FT/000001.json", none)
      file.add(draft("a"))
      file.sync()
    })

    kill_at(each(1..=operations), () => close())
    by_hand(books => books.sync(".register/FT"))
    power_loss()
    expect submit(draft("a")) == printed(1) and close() == printed(1)
  })
}

test "wherever close is killed, a series that has been called closed stays so in any copy" {
  set_time_limit(120s)
  (is_copied, lost) = each((true, "nothing"), (false, ".register/FT"), (true, ".register/FT"))
  with_one_invoice(() => {
    kill_at(each(1..=operations), () => close())
    if audit() != closed_report(1) {
      expect submit(draft("b")) == printed(2)
      return
    }

    expect submit(draft("b")) == closed()
    power_loss()
    by_hand(books => books.remove_tree(lost))
    if is_copied { keep_only_files() }
    expect init() == CommandResult {}  // An empty register isn't copied.
    expect submit(draft("b")) == closed() and submit(draft("a")) == printed(1)
    expect_closed_for_good(1)
  })
}

test "whatever fails under close, the series is open or closed, and running it again finishes" {
  set_time_limit(120s)
  with_one_invoice(() => check_all_or_nothing("close books FT", reads: ["audit books"]))
}

test "whatever fails under two writers and two closes, a printed number is the last for good" {
  set_time_limit(300s)
  texts: List<Text> = [draft("b"), draft("c")]
  delay = each(0ms, 30ms)
  with_one_invoice(() => {
    (writers, closers) = simulate(
      () => tasks.all(
        () => submit_together(texts),
        () => tasks.map_index(2, _ => {
          _ = tasks.sleep(delay)
          close()
        }),
      )
    )

    power_loss()
    invoices = issued()
    expect audit().exit_code == 0
    for closer in closers {
      if closer.stdout != "" or closer.exit_code == 0 {
        expect closer.stdout == "{invoices.size}\n"
        expect_closed_for_good(invoices.size)
      }
    }

    for at, writer in writers {
      if writer.stdout.trim().to_int() is some(number) {
        expect invoices.get(number - 1) == texts[at]
      } else if writer.exit_code == 1 {
        expect not invoices.has(texts[at]) and submit(texts[at]) == closed()
      }
    }

    expect close() == printed(invoices.size)
  })
}
