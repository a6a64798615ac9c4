// A writer that's held up while its twin, a draft with the same bytes, is issued and then
// corrected. However long that takes, it gets the twin's number.
import server/scenarios
import ./office {
  audit, chain, close, count_issued, interleave, issue_all, operations, postdated, printed,
  set_clock, submit, with_books,
}

with scenarios

test "a paused correction gets its twin's number, whatever has followed that meanwhile" {
  set_time_limit(120s)
  at = each(1, 2)
  documents = chain("DCBA")
  with_books(() => {
    issue_all(documents[..at])
    (result, _) = interleave(
      each(1..=operations),
      () => submit(documents[at].text),
      () => issue_all(documents[at..]),
    )
    expect result == printed(1) and count_issued() == 4
  })
}

test "a paused invoice gets its twin's number, though that's been cancelled in another series" {
  set_time_limit(120s)
  documents = chain("DCBA")
  with_books(() => {
    (result, _) = interleave(
      each(1..=operations),
      () => submit(documents[0].text),
      () => issue_all(documents[..2]),
    )
    expect result == printed(1) and count_issued() == 2
  })
}

test "any held document gets its twin's number, whatever follows it in any series, closed or not" {
  set_time_limit(300s)
  (layout, is_closed) = each(("AAAA", true), ("ABAB", false), ("BBAA", false), ("CABC", true))
  (documents, at) = (chain(layout), each(0..3))
  held = documents[at]
  with_books(() => {
    issue_all(documents[..at])
    (result, _) = interleave(
      each(1..=operations),
      () => submit(held.text),
      () => {
        issue_all(documents[at..])
        if is_closed { expect close(held.series).exit_code == 0 }
      },
    )

    expect result == printed(held.number)
  })
}

test "a draft that's held past midnight is refused for its date or gets its twin's number" {
  set_time_limit(120s)
  documents = chain("AB")
  with_books(() => {
    set_clock("2027-01-23T23:00:00Z")
    (result, _) = interleave(
      each(1..=operations),
      () => submit(documents[0].text),
      () => {
        set_clock("2027-01-24T00:00:00Z")
        issue_all(documents)
      },
    )

    expect result == printed(1) or result == postdated("2027-01-31", "2027-01-30")
    expect audit().exit_code == 0
  })
}
