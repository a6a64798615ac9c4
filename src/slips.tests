// Drafts that are turned away for a slip that would spoil the books for good.
import server/scenarios
import ./office { draft, failed, printed, set_clock, submit, with_books }

with scenarios

test "a mistyped year doesn't close a series" {
  with_books(() => {
    set_clock("2027-01-06T12:00:00Z")
    expect submit(draft("a", "2072-01-04")) == failed(
      1,
      "refused: 2072-01-04 is too far in the future; the last date allowed is 2027-01-13",
    )
    expect submit(draft("a", "2027-01-04")) == printed(1)
  })
}
