// The last screen: the reconciliation as it will be filed, the signing, and the exports.
import icons { Icon }
import unicode
import widgets/dialog
import ../corrections { Difference }
import ../desk
import ../exports
import ../line { Side }
import ../show
import ./files { download }
import ./start_next { NextMonth }
import ./signed_totals { SignedTotals }
import ./statement_paper { StatementPaper }

pub view SignOffScreen() {
  <div class="signing">
    <div class="stack">
      if desk.signature_state is :changed(signed) {
        <SignedTotals signed={signed} today={desk.report.figures}/>
      }
      <StatementPaper/>
    </div>
    <div class="stack">
      <section class="panel">
        if desk.is_signed { <Signed/> } else { <SignOffForm/> }
      </section>
      <Exports/>
      if desk.valid_sign_off is not none { <NextMonth/> }
    </div>
  </div>
}

view SignOffForm() {
  var preparer = ""
  var reviewer = ""

  // A tick is for the differences that were open when it was made, and lapses if they change.
  var accepted: List<Difference> = []
  live open = desk.settlement.open
  live is_accepted = @open.is_empty() or @accepted == @open

  live obstacle: Str? = if desk.problem_count > 0 {
    "Mend the ledgers’ problems first."
  } else if Side.all.any(side => desk.work.company(side).ledger.is_blank()) {
    "Paste both ledgers first."
  } else if not @is_accepted {
    "Assign the open differences, or agree to carry them forward."
  } else if unicode.trim(@preparer).is_empty() {
    "Give the preparer’s name."
  } else {
    none
  }

  <h2>"Sign off"</h2>
  <form on.submit={if @obstacle is none { desk.sign(@preparer, @reviewer) }}>
    if desk.closing != desk.month_end {
      <p class="notice trouble">
        "The closing date has been moved to {show.day(desk.closing)}."
        <button type="button" class="small" on.click={desk.slide_closing(0)}>
          "Back to {show.day(desk.month_end)}"
        </button>
      </p>
    }
    <label>"Prepared by" <input autocomplete="name" value={edit @preparer}/></label>
    <label>"Reviewed by (optional)" <input value={edit @reviewer}/></label>
    if not @open.is_empty() {
      <label>
        <input
          type="checkbox"
          checked={@is_accepted}
          on.change={@accepted = if checked { @open } else { [] }}
        />
        "Carry forward {@open.size.with_noun("open difference", "open differences")}, {show.yen(desk.settlement.gap())} in all"
      </label>
    }
    <button class="primary" disabled={@obstacle is not none}>
      <Icon name={icons.stamp}/>"Sign and lock"
    </button>
    <small class="muted obstacle" role="status">{@obstacle else ""}</small>
  </form>
}

view Signed() {
  <h2>
    if desk.valid_sign_off is none { "To be signed again" } else { "Signed and locked" }
  </h2>
  <p class="muted">
    "The ledgers, the date and the corrections can’t be changed unless it’s reopened."
  </p>
  <button on.click={ask_to_reopen()}><Icon name={icons.lock_open}/>"Reopen"</button>
}

pub action ask_to_reopen() {
  skip if running

  detail = "The sign-off will be withdrawn, and it will have to be signed again."
  if await dialog.confirm(
    "Reopen this reconciliation?",
    detail: detail,
    accept: "Withdraw the sign-off",
  ) {
    desk.reopen()
  }
}

view Exports() {
  live is_final = desk.valid_sign_off is not none

  <section class="panel">
    <h2>
      if @is_final { "Export" } else { "Export a draft" }
    </h2>
    <p class="muted">
      "Each has the journal entries, and every document’s layers, explanation and note."
    </p>
    <button class.primary={@is_final} on.click={download(exports.document(desk.report), "html")}>
      <Icon name={icons.file_text}/>"Printable document"
    </button>
    <button on.click={download(exports.spreadsheet(desk.report), "csv")}>
      <Icon name={icons.sheet}/>"Spreadsheet (CSV)"
    </button>
  </section>
}
