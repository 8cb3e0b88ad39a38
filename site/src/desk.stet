// The page's state: the saved workpaper, and the figures that follow from it.
import locale
import storage
import time { Date }
import unicode
import extra/undo
import ./advice
import ./agreed { Agreed }
import ./corrections { Difference, settle }
import ./extract
import ./item { Item }
import ./keys { Key }
import ./line { Line, Ownership, Side }
import ./lookalikes
import ./notes
import ./opening { Opening }
import ./report { Report, SignatureState }
import ./sample
import ./timeline
import ./work { SignOff, Work, Workpaper, may_close_on }

// Another tab's work would be lost to an Undo here, so it clears the history.
live saved =
  storage.slot("workpaper", Workpaper(sample.example()), on.outside_change: forget_history())

var history = undo.History<Work>.new(max_steps: 100)
var last_gesture = ""

pub live paper = @saved.value
pub live work = @saved.value.work
pub live is_unreadable = @saved.is_unreadable
pub live is_signed = @saved.value.sign_off is not none

// Each input has a live value of its own, so that moving the date doesn't read the ledgers again.
live seller_text = @work.seller.ledger
live buyer_text = @work.buyer.ledger
live choices = @work.choices
live usual_ownership = @work.usual_ownership
pub live opening: Opening? = @work.opening
pub live month_end = @work.month_end
pub live closing = @work.closing

pub live sold = extract.read(@seller_text, :seller, @opening)
pub live bought = extract.read(@buyer_text, :buyer, @opening)
pub live problem_count = @sold.ledger.problems.size + @bought.ledger.problems.size
pub live books = extract.books_from(@sold, @bought, @choices, @opening)
pub live has_figures = not @books.lines.is_empty() or @opening is not none
pub live statement = @books.statement(@closing)
pub live agreed = Agreed(@statement)
pub live settlement = settle(@statement, @work.assignments)
pub live report = Report(@paper, @statement, @problem_count)

// Unsigned work doesn't need its report drawn up just for this.
pub live signature_state: SignatureState = if @is_signed { @report.signature_state } else { :draft }

// The sign-off, if it's for today's figures. The work stays locked even if it isn't.
pub live valid_sign_off: SignOff? = if @signature_state is :signed(signature) {
  signature
} else {
  none
}

pub live stray_notes = notes.strays(@work.notes, @books.items)
pub live alike = lookalikes.find(@statement)
pub live suggestions = advice.suggestions(@statement, @work.assignments, @usual_ownership)

// These include the differences that have been assigned already.
pub live suggested_sides = advice.suggestions(@statement, Map(), @usual_ownership)

pub live is_example = @opening is none
  and @seller_text == sample.example().seller.ledger
  and @buyer_text == sample.example().buyer.ledger

// Sliding the example's date about isn't work that anyone would miss. What Undo could bring back
// is.
live is_untouched_example = Work { ..@work, closing: @month_end } == sample.example()

live is_blank =
  @work == Work { month_end: @month_end, closing: @closing } and not @can_undo and not @can_redo

pub live has_work_to_lose = @is_signed or not (@is_untouched_example or @is_blank)

pub live can_undo = @history.can_undo()
pub live can_redo = @history.can_redo()

// Changes in a row that name the same `gesture`, such as the steps of a drag, are undone together.
fn revise(change: fn(edit Work), gesture: Str = "") {
  var revised = copy @work
  change(edit revised)
  if @is_signed or revised == @work { return }

  if gesture.is_empty() or gesture != @last_gesture { @history.record(@work) }
  save(revised)
  @last_gesture = gesture
}

fn save(revised: Work) { @saved.change(it => it.revise(revised)) }

pub fn step_back() {
  var earlier = copy @work
  if @history.undo(edit earlier) { save(earlier) }
  @last_gesture = ""
}

pub fn step_forward() {
  var later = copy @work
  if @history.redo(edit later) { save(later) }
  @last_gesture = ""
}

fn forget_history() {
  @history.clear()
  @last_gesture = ""
}

// How many days after month end the closing date has to be, at the least.
pub live earliest_offset = if @opening is some(signed) {
  max(time.days_between(@month_end, signed.closing) + 1, -timeline.reach)
} else {
  -timeline.reach
}

pub fn set_month_end(date: Date) {
  if not may_close_on(date, @opening) { return }
  revise(it => (it.month_end, it.closing) = (date, date), gesture: "month end")
}

pub fn slide_closing(days_after_month_end: Int) {
  date = @month_end.plus_days(max(days_after_month_end, @earliest_offset)) else return
  revise(it => it.closing = date, gesture: "slide")
}

pub fn assign(difference: Difference, side: Side?) {
  revise(it => {
    if side is some(chosen) {
      it.assignments[difference] = chosen
    } else {
      _ = it.assignments.swap_remove(difference)
    }
  })
}

pub fn set_note(item: Item, note: Str) {
  revise(it => notes.rewrite(edit it.notes, item, note), gesture: "note on {item.id}")
}

pub fn discard_note(key: Key) { revise(it => _ = it.notes.swap_remove(key)) }

pub fn pair(one: Line, other: Line) {
  (sale, purchase) = if one.side == :seller { (one, other) } else { (other, one) }
  revise(it => it.choices.pair(sale, purchase))
}

pub fn separate(item: Item) { revise(it => it.choices.separate(item.documents)) }

pub fn set_name(side: Side, name: Str) {
  revise(it => it.company(side).name = name, gesture: "{side.name}’s name")
}

// A paste, a file or a key that replaces a selection is a step of its own, so that Undo can bring
// back what it replaced.
pub fn set_ledger(side: Side, text: Str, is_from_key: Bool = false) {
  is_typing = is_from_key and (text.size - @work.company(side).ledger.size).abs() <= 4
  revise(
    it => it.company(side).ledger = text,
    gesture: if is_typing { "{side.name}’s ledger" } else { "" },
  )
}

pub fn set_usual_ownership(point: Ownership) { revise(it => it.usual_ownership = point) }

pub fn replace_all(fresh: Workpaper) {
  @saved.set(fresh)
  forget_history()
}

pub fn accept_suggestions() {
  revise(it => for difference, side in @suggestions { it.assignments[difference] = side })
}

pub fn clear_assignments() { revise(it => it.assignments.clear()) }

pub fn today() -> Date { locale.local_date(Clock.now()) else time.date(Clock.now()) }

// Undo doesn't reach back past a signature.
pub fn sign(preparer: Str, reviewer: Str) {
  signature = SignOff {
    preparer: unicode.trim(preparer),
    reviewer: unicode.trim(reviewer),
    date: today(),
    figures: @report.figures,
  }

  @saved.change(it => it.sign(signature))
  forget_history()
}

pub fn reopen() { @saved.change(it => it.reopen()) }
