fn day(text: Str) -> Date { Date.parse(text) else panic("a test's date is wrong") }

fn entry(order: Str, date: Str, cents: Int = 100) -> Entry {
  Entry.of(
    drafts.parse("\{\"series\":\"FT\",\"date\":\"{date}\",\"order\":\"{order}\",\"cents\":{cents}}")
  )
}

fn two_invoices() -> List<Entry> { [entry("a", "2027-01-30"), entry("b", "2027-01-31")] }

// Fingerprints are saved, so they can never change. This is SHA-256's published example.
expect fingerprint("abc") == "ba7816bf8f01cfea414140de5dae2223"

test "a series starts at 1, whatever the date" {
  expect judge([], entry("a", each("0001-01-01", "2027-01-31", "9999-12-31"))) == :next(1)
}

test "a new order takes the next number, on the latest invoice's day or after it" {
  expect judge(two_invoices(), entry("c", each("2027-01-31", "2027-02-01", "2072-01-01")))
    == :next(3)
}

test "a new order that's dated before the latest invoice is refused" {
  date = each("2027-01-30", "2026-12-31")
  expect judge(two_invoices(), entry("c", date)) == :backdated(day("2027-01-31"))
}

test "a retry gets its number back, though later dates have been issued" {
  expect judge(two_invoices(), entry("a", "2027-01-30")) == :repeat(1)
}

test "an order with another amount or another date is refused" {
  expect judge(two_invoices(), entry("b", "2027-01-31", 101)) == :conflict(2)
  expect judge(two_invoices(), entry("a", each("2027-01-01", "2027-02-01"))) == :conflict(1)
}
