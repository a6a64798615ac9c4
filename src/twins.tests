// However long a writer is held up, it gets the number that the same bytes were given meanwhile.
import server/scenarios
import ./office {
  audit, chain, close, interleave, issue_all, operations, postdated, printed, set_clock, submit,
  with_books,
}

with scenarios

test "any held document gets its twin's number, whatever follows it in any series, closed or not" {
  set_time_limit(300s)
  (layout, is_closed) = each(("AAAA", true), ("ABAB", false), ("BBAA", false), ("CABC", true))
  (documents, at) = (chain(layout), each(0..3))
  held = documents[at]
  with_books(() => {
    issue_all(documents[..at])
    (result, _) = interleave(
      each(1..=operations),
      () => submit(held.text),
      () => {
        issue_all(documents[at..])
        if is_closed { expect close(held.series).exit_code == 0 }
      },
    )

    expect result == printed(held.number)
  })
}

test "a draft that's held past midnight is refused for its date or gets its twin's number" {
  set_time_limit(120s)
  documents = chain("AB")
  with_books(() => {
    set_clock("2027-01-23T23:00:00Z")
    (result, _) = interleave(
      each(1..=operations),
      () => submit(documents[0].text),
      () => {
        set_clock("2027-01-24T00:00:00Z")
        issue_all(documents)
      },
    )

    expect result == printed(1) or result == postdated("2027-01-31", "2027-01-30")
    expect audit().exit_code == 0
  })
}
