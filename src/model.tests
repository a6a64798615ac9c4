// Generated runs of drafts, corrections, closings and damage done by hand, over three series.
// After each step, the program has to agree with a plain model that's written from SPEC.md and
// NOTES.md.
import file_details
import server/scenarios { CommandResult, power_loss }
import ./office {
  audit, by_hand, close, draft, failed, init, keep_only_files, names_in, postdated, printed,
  refused, set_clock, spare_path, submit, with_books, with_fields,
}

with scenarios

// With so few values, drafts often share a series, a date or an order.
table Series | folder: Str {
  receipts   | "FR"
  invoices   | "FT"
  credits    | "NC"
}

type Day = Int where 28 <= it <= 31
type Today = Int where 21 <= it <= 24
type Reference = Int where 1 <= it <= 12

data Bill {
  series: Series,
  day: Day,
  order: Reference,
  is_corrected: Bool = false,
  fix: Fix? = none,
}

// What a credit note or a replacement does to the invoice that it names.
data Fix { cancels: Bool, invoice: Text }

type Position = Int where 0 <= it <= 4

type Damage =
  | remove        // the invoice, and not its spare
  | remove_spare  // which is also how a killed writer leaves it
  | remove_both
  | replace        // with a file that has another amount
  | remove_series  // the series' folder
  | remove_register

// `back` counts back from the latest, and wraps around.
type Step =
  | submit(Series, Day, Reference, is_corrected: Bool)
  | go_on(Series, Day, back: u8)  // the correction that an earlier draft's order has room for
  | fix_any(Series, Day, cancels: Bool, named: (Series, Position), is_own_order: Bool)
  | resubmit(back: u8)
  | correct(back: u8)  // an earlier draft, with another amount
  | damage(Damage, Series, back: u8)
  | put_back(Series)  // every invoice that has a spare, as README.md says to
  | close(Series)
  | back_up  // and go on in a copy that has only the files
  | cut_power
  | change_day(Today)

type Steps = List<Step> where it.size <= 30

// What's left under one number: the invoice, and its spare.
data Slot { file: Bill?, spare: Bill? }

// Whether a series' own folder says that it's closed, and whether its register does.
data Marks { in_series: Bool = false, in_register: Bool = false }

data Model {
  slots: [List<Slot>; 3] = [[], [], []],
  has_register: [Bool; 3] = [false; 3],
  marks: [Marks; 3] = [Marks {}; 3],
  sent: List<Bill> = [],
  today: Int = 31,
}

fn Bill.date(self) -> Text { "2027-01-{@day}" }

fn Bill.text(self) -> Text {
  text = draft("PO-{@order}", @date(), @series.folder, cents: if @is_corrected { 999 } else { 100 })
  fix = @fix else return text
  with_fields(text, "\"{if fix.cancels { "cancels" } else { "replaces" }}\":\"{fix.invoice}\"")
}

fn Bill.is_credit_note(self) -> Bool { @fix?.cancels is some(true) }

fn Bill.corrected(self) -> Bill { Bill { ..self, is_corrected: not @is_corrected } }

// An invoice counts as it was registered, whatever has become of it since.
fn Slot.bill(self) -> Bill? { @spare else @file }

fn Model.is_closed(self, series: Series) -> Bool { @marks[Int(series)] != Marks {} }

fn path(series: Series, at: Int) -> Text { "{series.folder}/{(at + 1).zero_pad(6)}.json" }

data Issued { path: Text, bill: Bill, slot: Slot }

fn Model.documents(self, order: Reference) -> List<Issued> {
  var found = List<Issued>()
  for series in Series.all {
    for at, slot in @slots[Int(series)] {
      if slot.bill() is some(bill) and bill.order == order {
        found.push(Issued { path: path(series, at), bill, slot })
      }
    }
  }

  found
}

// With no fix, it finds the order's first invoice.
fn Model.find(self, order: Reference, fix: Fix?) -> Issued? {
  @documents(order).first_where(issued => issued.bill.fix == fix)
}

// What a document that follows this one has to say.
fn Issued.next_fix(self) -> Fix {
  if @bill.fix is some(fix) and fix.cancels { return Fix { ..fix, cancels: false } }
  Fix { cancels: true, invoice: @path }
}

fn Model.chain(self, order: Reference) -> List<Issued> {
  var chain = List<Issued>(), fix: Fix? = none
  while @find(order, fix) is some(issued) {
    fix = issued.next_fix()
    chain.push(issued)
  }

  chain
}

fn Issued.damage(self) -> Text? {
  if @slot.file is none { return "{@path} is missing" }
  if @slot.file == @bill { none } else { "{@path} has been altered since it was issued" }
}

fn conflict(bill: Bill, with_path: Str) -> CommandResult {
  fix = bill.fix
    else return refused("order PO-{bill.order} is already {with_path}, with different contents")
  noun = if fix.cancels { "credit note" } else { "replacement" }
  refused("{fix.invoice} already has a different {noun}, {with_path}")
}

fn Model.object_to(self, bill: Bill, fix: Fix) -> CommandResult? {
  named = @documents(bill.order).first_where(issued => issued.path == fix.invoice) else {
    for series in Series.all {
      for at, slot in @slots[Int(series)] {
        if path(series, at) != fix.invoice { continue }
        if @slots[Int(series)][at..].all(later => later.bill() is none) { continue }
        if slot.bill() is none {
          return failed(4, "{fix.invoice} is missing; audit the folder")
        }

        return refused("{fix.invoice} belongs to another order, and not to PO-{bill.order}")
      }
    }

    return refused("{fix.invoice} was never issued")
  }

  if named.bill.is_credit_note() {
    return refused("{named.path} is a credit note, and not an invoice")
  }

  followed = @documents(bill.order).first_where(issued => issued.next_fix() == fix)
    else return refused("{named.path} isn't cancelled, so it can't be replaced")
  if bill.day < followed.bill.day {
    date = followed.bill.date()
    return refused(
      "{followed.path} is dated {date}, so what follows it can't be dated before, on {bill.date()}"
    )
  }

  failed(4, "{try followed.damage()}; audit the folder")
}

fn Model.history(self, order: Reference) -> CommandResult {
  chain = @chain(order)
  var result = CommandResult { exit_code: if chain.is_empty() { 1 } else { 0 } }
  for at, issued in chain {
    state = if at % 2 == 1 {
      "credit note"
    } else if at + 1 < chain.size {
      "cancelled"
    } else {
      "standing"
    }

    result.stdout.add("{issued.path} {issued.bill.date()} {state}\n")
    if issued.damage() is some(damage) {
      result.stderr.add("invoices: {damage}\n")
      result.exit_code = 4
    }
  }

  result
}

fn Model.submit(edit self, bill: Bill) -> CommandResult {
  @sent.push(bill)
  slots = copy @slots[Int(bill.series)]
  if slots.find_where(slot => slot.file is none) is some(at) {
    return failed(4, "{path(bill.series, at)} is missing; audit the folder")
  }

  if slots.find_where(slot => slot.bill() == bill) is some(at) {
    @register_all(bill.series)
    if slots[at].file == bill {
      @marks[Int(bill.series)].in_register = @is_closed(bill.series)
      return printed(at + 1)
    }

    return failed(
      4,
      "{path(bill.series, at)} has been altered since it was issued; audit the folder",
    )
  }

  if @is_closed(bill.series) { return refused("{bill.series.folder} is closed") }

  rival = @find(bill.order, bill.fix)
  if rival is some(issued)
      and (issued.bill.series == bill.series
        or (bill.fix is none and slots.any(slot => slot.bill()?.order == bill.order))) {
    return conflict(bill, issued.path)
  }

  if rival is none and bill.day > @today + 7 {
    return postdated(bill.date(), "2027-01-{@today + 7}")
  }

  if slots.filter_map(slot => slot.bill()).max_by(earlier => earlier.day) is some(latest)
      and bill.day < latest.day {
    reason = "{bill.date()} is before {latest.date()}, the latest date in {bill.series.folder}"
    return failed(1, "refused: {reason}")
  }

  if bill.fix is some(fix) and (rival is none or bill.day <= @today + 7) {
    if @object_to(bill, fix) is some(objection) { return objection }
    @register_followed(bill.order, fix)
  }

  if rival is some(issued) { return conflict(bill, issued.path) }

  @slots[Int(bill.series)].push(Slot { file: bill, spare: none })
  @register_all(bill.series)
  printed(slots.size + 1)
}

fn Model.close(edit self, series: Series) -> CommandResult {
  slots = copy @slots[Int(series)]
  if slots.is_empty() { return refused("{series.folder} has never had a document") }
  if slots.find_where(slot => slot.file is none) is some(at) {
    return failed(4, "{path(series, at)} is missing; audit the folder")
  }

  if not @has_register[Int(series)] {
    return failed(4, "{series.folder} has lost its register; audit the folder")
  }

  @register_all(series)
  @marks[Int(series)] = Marks { in_series: true, in_register: true }
  printed(slots.size)
}

fn Model.register_all(edit self, series: Series) {
  @has_register[Int(series)] = true
  for edit slot in @slots[Int(series)] { slot.spare = slot.bill() }
}

fn Model.register_followed(edit self, order: Reference, fix: Fix) {
  for series in Series.all {
    if not @has_register[Int(series)] { continue }
    for at, edit slot in @slots[Int(series)] {
      bill = slot.bill() else continue
      if bill.order == order and Issued { path: path(series, at), bill, slot }.next_fix() == fix {
        slot.spare = bill
      }
    }
  }
}

fn Model.audit(self) -> CommandResult {
  var report = "", problems = 0
  for series in Series.all {
    slots = @slots[Int(series)]
    if not slots.is_empty() {
      state = if @is_closed(series) { "closed, and " } else { "" }
      report.add("{series.folder}: {state}the last number is {slots.size}\n")
      if not @has_register[Int(series)] {
        report.add("{series.folder} has lost its register\n")
        problems += 1
      }
    }

    // A closed series' last invoice may have left no trace, and then has a line of its own.
    for at, slot in slots.first_items(max(slots.size - 1, 0)) {
      if slot.bill() is not none or (at > 0 and slots[at - 1].bill() is none) { continue }
      more =
        slots[at + 1..].find_where(later => later.bill() is not none) else (slots.size - at - 2)
      which = if more == 0 { "is" } else { "to {path(series, at + more)} are" }
      report.add("{path(series, at)} {which} missing, with no copy in the register\n")
      problems += 1
    }

    for at, slot in slots {
      spare = slot.spare else continue
      if slot.file == spare { continue }
      problem = if slot.file is none {
        "is missing"
      } else {
        "has been altered since it was issued"
      }

      report.add("{path(series, at)} {problem}\n")
      kept_as = spare_path(at + 1, series.folder)
      report.add("  order PO-{spare.order} of {spare.date()} is kept as {kept_as}\n")
      problems += 1
    }

    if slots.last() is some(Slot { file: none, spare: none }) {
      report.add("{path(series, slots.size - 1)} is missing\n")
      problems += 1
    }
  }

  if problems == 0 { return CommandResult { stdout: "{report}no problems\n" } }
  CommandResult { exit_code: 4, stdout: "{report}{problems.with_noun("problem", "problems")}\n" }
}

// Whether a corrected order would lose both links to a document. The model has no rules for a
// broken chain, so corrections.tests and audits.tests try those.
fn Model.would_break_a_chain(self, damage: Damage, series: Series, at: Int) -> Bool {
  slots = @slots[Int(series)]
  hit = if damage is :remove_series | :remove_register { slots[..] } else { slots[at..at + 1] }
  hit.any(slot => {
    bill = slot.bill() else return false
    @documents(bill.order).size > 1 and match damage {
      :remove | :remove_series => slot.spare is none
      :remove_spare | :remove_register => slot.file is none
      :remove_both => true
      :replace => false
    }
  })
}

// Does the same to the folder and to the model.
fn Model.damage(edit self, damage: Damage, series: Series, at: Int) {
  edit slots = @slots[Int(series)]
  if damage is :remove | :remove_both {
    by_hand(books => books.remove(path(series, at)))
    slots[at].file = none
  }

  if damage is :remove_spare | :remove_both and slots[at].spare is not none {
    spare = spare_path(at + 1, series.folder)
    by_hand(books => books.remove(spare))
    slots[at].spare = none
  }

  if damage is :replace and slots[at].file?.corrected() is some(other) {
    by_hand(books => {
      books.remove(path(series, at))
      books.save(path(series, at), other.text())
    })

    slots[at].file = other
  }

  if damage is :remove_series {
    by_hand(books => books.remove_tree(series.folder))
    for edit slot in slots { slot.file = none }
    @marks[Int(series)].in_series = false
  }

  if damage is :remove_register {
    by_hand(books => books.remove_tree(".register/{series.folder}"))
    for edit slot in slots { slot.spare = none }
    @has_register[Int(series)] = false
    @marks[Int(series)].in_register = false
  }

  // The latest invoices leave no trace once both of their links are gone, unless they were counted.
  if @marks[Int(series)] != Marks {} { return }
  while slots.last() is some(Slot { file: none, spare: none }) { _ = slots.pop() }
}

fn Model.put_back(edit self, series: Series) {
  for at in 0..@slots[Int(series)].size {
    edit slot = @slots[Int(series)][at]
    if slot.spare is none or slot.file == slot.spare { continue }
    spare = spare_path(at + 1, series.folder)
    by_hand(books => {
      books.make_folders(series.folder)
      books.remove(path(series, at))
      file_details.make_hard_link_in(books, spare, path(series, at))
      books.sync(series.folder)
    })

    slot.file = slot.spare
  }
}

// The register is lost if it's empty, and so is a series' folder in it.
fn Model.back_up(edit self) {
  keep_only_files()
  expect init() == CommandResult {}
  for at, slots in @slots {
    @has_register[at] = @marks[at].in_register or slots.any(slot => slot.spare is not none)
  }
}

fn Model.expect_same_answer(edit self, bill: Bill) {
  expect submit(bill.text()) == @submit(bill)
  expect office.history("PO-{bill.order}") == @history(bill.order)
}

fn Model.earlier_draft(self, back: u8) -> Bill { @sent[@sent.size - 1 - back % @sent.size] }

fn Model.take_step(edit self, step: Step) {
  match step {
    :submit(series, day, order, is_corrected) =>
      @expect_same_answer(Bill { series, day, order, is_corrected })
    :go_on(series, day, back) => {
      order = @earlier_draft(back).order
      @expect_same_answer(Bill { series, day, order, fix: @chain(order).last()?.next_fix() })
    }
    :fix_any(series, day, cancels, (named, at), is_own_order) => {
      own = @slots[Int(named)].get(at)?.bill()?.order
      order: Reference = if is_own_order and own is some(reference) { reference } else { 12 }
      @expect_same_answer(Bill {
        series,
        day,
        order,
        fix: Fix { cancels, invoice: path(named, at) },
      })
    }
    :resubmit(back) => @expect_same_answer(@earlier_draft(back))
    :correct(back) => @expect_same_answer(@earlier_draft(back).corrected())
    :damage(damage, series, back) => {
      count = @slots[Int(series)].size
      if count == 0 { return }
      at = count - 1 - back % count
      if not @would_break_a_chain(damage, series, at) { @damage(damage, series, at) }
    }
    :put_back(series) => @put_back(series)
    :close(series) => expect close(series.folder) == @close(series)
    :back_up => @back_up()
    :cut_power => power_loss()
    :change_day(today) => {
      set_clock("2027-01-{today}T12:00:00Z")
      @today = today
    }
  }
}

// Returns the contents of each file in a folder but its mark, in the order of their names.
fn contents_of(folder: Str, mark: Str?) -> List<Text> {
  names_in(folder)
    .filter(name => name != mark)
    .map(name => by_hand(books => books.read_text("{folder}/{name}")))
}

fn Model.expect_same_folder(self) {
  expect audit() == @audit()
  for series in Series.all {
    slots = @slots[Int(series)]
    marks = @marks[Int(series)]
    expect contents_of(series.folder, if marks.in_series { ".closed" } else { none })
      == slots.filter_map(slot => slot.file?.text())
    expect contents_of(".register/{series.folder}", if marks.in_register { "closed" } else { none })
      == slots.filter_map(slot => slot.spare?.text())
  }
}

test "any run of drafts, refusals and removals agrees with a plain model" (
  steps: Steps,
  corrections: Position,
  has_closings: Bool,
) {
  set_time_limit(120s)
  with_books(() => {
    // Even a short run then has something to repeat, to backdate and to remove.
    var model = Model {}
    for at, series in [Series.invoices, :credits, :invoices, :invoices, :credits] {
      model.expect_same_answer(Bill { series, day: 28 + at / 2, order: 12 - at })
    }

    // And most have an order that's been corrected already.
    for at in 0..corrections {
      model.take_step(:go_on(if at % 2 == 0 { :credits } else { :invoices }, 30, 0))
    }

    for step in steps {
      // Otherwise most long runs would soon have no series left to issue in.
      if step is :close(_) and not has_closings { continue }
      model.take_step(step)
      model.expect_same_folder()
    }

    // Whatever the steps left out, each draft gets the right answer when it's sent once more.
    for bill in copy model.sent { model.expect_same_answer(bill) }
    model.expect_same_folder()
  })
}
