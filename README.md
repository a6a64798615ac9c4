# invoices

Gives simultaneous invoice writers consecutive numbers, with no holes and no duplicates.
