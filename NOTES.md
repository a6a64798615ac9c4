# Notes

## Open questions about the spec
- **Is an order reference unique in its series, or in the whole folder?** The spec refuses "the same
  reference with different contents", and the series is part of a draft's contents. So a reference
  is unique in the whole folder, and an order that's resubmitted in January's new series isn't
  billed again. A credit note needs a reference of its own, and companies whose references overlap
  need a folder each.
- **Should a date far in the future be refused?** The spec gives no limit, so it isn't. But one
  draft dated 2072 in place of 2027 closes its series until then, and billing has to move to a new
  series.

## Rules that must always hold
1. The numbers in a series run 1, 2, 3 with no holes, and each has one complete invoice, whenever a
   writer is killed or the power fails.
2. A number that I've been given is mine for good: my invoice is on the disk, nothing changes or
   removes it, and nobody else gets that number.
3. No order is invoiced twice. If I resubmit it, I get its original number back, even when two
   retries race.
4. The same reference with different contents is refused, and uses up no number.
5. Dates never go backward in a series. A draft that's dated before the latest invoice is refused,
   and uses up no number.
6. If someone removes an invoice by hand, even the latest, the audit tells me which.
