// Credit notes and replacements whose writers race, are killed, lose power or meet a failing disk.
import server/scenarios { CommandResult, power_loss }
import ./office {
  audit, by_hand, chain, count_issued, credit_note, draft, failed, history, interleave, issue_all,
  kill_at, operations, printed, replacement, submit, submit_together, with_books,
}

with scenarios

// Each document has a series of its own, whose name sorts before that of the one that it follows.
const spread = "DCBA"

fn nth(at: Int) -> Text { chain(spread)[at].text }

// What `history` prints once that many of the chain have been issued.
fn history_after(count: Int, layout: Str = spread) -> CommandResult {
  states = [
    if count > 1 { "cancelled" } else { "standing" },
    "credit note",
    if count > 3 { "cancelled" } else { "standing" },
    "credit note",
  ]

  documents = chain(layout)
  lines =
    List.filled_by(count, at => "{documents[at].series}/000001.json 2027-01-31 {states[at]}\n")
  CommandResult { exit_code: if count == 0 { 1 } else { 0 }, stdout: lines.join("") }
}

fn in_other_series(text: Str) -> Text { text.replace(`"C"`, `"X"`).replace(`"B"`, `"X"`) }

test "of two corrections to one invoice, one is issued, wherever the first writer is paused" {
  set_time_limit(120s)
  at = each(1, 2)
  rival = each(in_other_series(nth(at)), nth(at).replace("100", "999"))
  with_books(() => {
    issue_all(chain(spread)[..at])
    (first, second) = interleave(each(1..=operations), () => submit(nth(at)), () => submit(rival))
    expect (first.exit_code, second.exit_code) is (0, 1) | (1, 0)
    expect count_issued() == at + 1 and audit().exit_code == 0
  })
}

test "a correction outlasts a power cut with what it follows, even if that one's writer was killed" {
  set_time_limit(120s)
  at = each(0, 1)
  with_books(() => {
    issue_all(chain(spread)[..at])
    kill_at(each(1..=operations), () => submit(nth(at)))
    was_linked = count_issued() > at
    expect submit(nth(at + 1)).exit_code == if was_linked { 0 } else { 1 }
    power_loss()
    expect history() == history_after(if was_linked { at + 2 } else { at })
  })
}

test "what a correction follows is missed if it's removed, wherever its own writer was killed" {
  set_time_limit(120s)
  (at, series) = each((0, "D"), (1, "C"), (2, "B"))
  missing = "{series}/000001.json is missing"
  with_books(() => {
    issue_all(chain(spread)[..at])
    kill_at(each(1..=operations), () => submit(nth(at)))
    if count_issued() == at { return }
    expect submit(nth(at + 1)) == printed(1)
    power_loss()
    by_hand(books => books.remove("{series}/000001.json"))
    expect audit().stdout.contains("{missing}\n  order a of ")
    expect submit(draft("b", series: series)) == failed(4, "{missing}; audit the folder")
  })
}

test "the document behind a correction's refusal outlasts a power cut" {
  set_time_limit(120s)
  (at, refused) = each(
    (0, replacement("D/000001.json", series: "X")),
    (0, credit_note("D/000001.json", series: "X").replace(`"a"`, `"b"`)),
    (1, in_other_series(nth(1))),
  )

  with_books(() => {
    issue_all(chain(spread)[..at])
    kill_at(each(1..=operations), () => submit(nth(at)))
    if count_issued() == at { return }
    expect submit(refused).exit_code == 1
    power_loss()
    expect history() == history_after(at + 1)
  })
}

test "whatever fails under rival corrections, the order has one chain, and retries finish it" {
  set_time_limit(300s)
  credit_notes: List<Text> = [nth(1), in_other_series(nth(1))]
  replacements: List<Text> = [nth(2), replacement("D/000001.json", series: "A")]
  texts = credit_notes + replacements
  with_books(() => {
    issue_all(chain(spread)[..1])
    results = simulate(() => submit_together(texts))
    power_loss()
    expect audit().exit_code == 0 and history().exit_code == 0

    retries = submit_together(credit_notes) + submit_together(replacements)
    for pair in retries.chunks(2) { expect pair.map(retry => retry.exit_code) is [0, 1] | [1, 0] }
    for at, result in results {
      if result.exit_code == 0 { expect result.stdout == "1\n" and retries[at] == printed(1) }
    }

    expect count_issued() == 3 and history().stdout.count("standing") == 1
  })
}

test "a paused audit finds nothing wrong, and a paused history shows a moment that there was" {
  set_time_limit(120s)

  // The series' names sort in the chain's order, or against it, or neither.
  layout = each("pqrs", "srqp", "rpsq")
  documents = chain(layout)
  (before, is_audit) = (each(0, 1), each(false, true))
  with_books(() => {
    by_hand(books => for document in documents { books.make_folders(document.series) })
    issue_all(documents[..before])
    (result, _) = interleave(
      each(1..=operations),
      () => if is_audit { audit() } else { history() },
      () => issue_all(documents[before..]),
    )

    moments = List.filled_by(5 - before, more => history_after(before + more, layout))
    if is_audit { expect result.exit_code == 0 } else { expect moments.has(result) }
  })
}
