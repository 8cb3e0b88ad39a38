// What the accountant should know before she trusts the figures.
import ../desk
import ../screens
import ../show
import ../timeline
import ./sign_off
import ./start_over { load_example, start_blank }

pub view Notices() {
  if desk.is_unreadable {
    <p class="notice trouble" role="alert">
      "The work that was saved in this browser couldn’t be read."
    </p>
  }
  if desk.signature_state.doubt() is some(doubt) {
    <div class="notice trouble" role="alert">
      <span>"{doubt} Its exports are unsigned drafts until it’s reopened and signed again."</span>
      if screens.current != :sign_off {
        <button class="small" on.click={sign_off.ask_to_reopen()}>"Reopen"</button>
      }
    </div>
  } else if desk.valid_sign_off is some(signed) and screens.current != :sign_off {
    <div class="notice">
      <span>"{signed.preparer} signed this off on {show.date(signed.date)}, so it’s locked."</span>
      <button class="small" on.click={sign_off.ask_to_reopen()}>"Reopen"</button>
    </div>
  } else if desk.is_example and screens.current == :reconcile {
    <div class="notice">
      <span>
        <b>"Two sister companies disagree about what one owes the other. "</b>
        "This invented month shows why. Whatever you paste stays in your browser."
      </span>
      <button class="primary small" on.click={start_blank()}>"Use my own ledgers"</button>
    </div>
  }
  if timeline.likelier_month_end(desk.books.lines, desk.month_end) is some(likelier)
      and not desk.is_signed {
    <div class="notice">
      <span>
        "Nothing in these ledgers was booked in the month of {show.date(desk.month_end)}."
      </span>
      <button class="small" on.click={desk.set_month_end(likelier)}>
        "Close on {show.date(likelier)}"
      </button>
    </div>
  }
  if desk.problem_count > 0 and screens.current != :ledgers {
    <div class="notice trouble" role="alert">
      <span>
        "These figures are incomplete, because the ledgers have "
        "{desk.problem_count.with_noun("problem", "problems")}."
      </span>
      <button class="small" on.click={screens.go_to(:ledgers)}>"Show me"</button>
    </div>
  }
  if screens.current == :sign_off { <StrayNotes/> }
}

view StrayNotes() {
  for key, note in desk.stray_notes {
    reference = key.name()
    <div class="notice stray-note">
      <span>
        "The ledgers no longer have {reference}, so its note is left out of the export: “{note}”"
      </span>
      <button
        class="small"
        aria-label="Discard the note on {reference}"
        disabled={desk.is_signed}
        on.click={desk.discard_note(key)}
      >
        "Discard"
      </button>
    </div>
  }
}

pub view NothingYet() {
  <section class="panel empty">
    <h2>"There’s nothing to compare yet"</h2>
    <p>"Paste the seller’s and the buyer’s ledgers, and their differences will show here."</p>
    <div class="row">
      <button class="primary" on.click={screens.go_to(:ledgers)}>"Paste the ledgers"</button>
      <button on.click={load_example()}>"Load the example"</button>
    </div>
  </section>
}
