// The screen where both ledgers are pasted.
import icons { Icon }
import ../columns { Column, explanation }
import ../desk
import ../line { Ownership }
import ../screens
import ../show
import ../work { may_close_on }
import ./ledger_pane { LedgerPane }
import ./start_over { load_example, start_blank }

pub view Ledgers() {
  <Agreement/>
  <div class="pair">
    <LedgerPane side={:seller} extract={desk.sold}/>
    <LedgerPane side={:buyer} extract={desk.bought}/>
  </div>
  <ColumnGuide/>
}

view Agreement() {
  var is_refused = false

  <section class="panel agreement">
    <label>
      "Month end"
      <input
        type="date"
        required
        disabled={desk.is_signed}
        value={desk.month_end}
        on.change={
          @is_refused = not may_close_on(value, desk.opening)
          desk.set_month_end(value)
        }
      />
    </label>
    <label>
      "Where a line has no terms, ownership passes"
      <select
        disabled={desk.is_signed}
        value={desk.work.usual_ownership}
        on.change={desk.set_usual_ownership(value)}
      >
        for point in Ownership.all { <option value={point.name}>{point.label}</option> }
      </select>
    </label>
    <button class="ghost example" on.click={load_example()}>"Load the example"</button>
    <button class="ghost" on.click={start_blank()}>"Start afresh"</button>
    <button class="primary" disabled={not desk.has_figures} on.click={screens.go_to(:reconcile)}>
      "Compare the ledgers"<Icon name={icons.arrow_right}/>
    </button>
  </section>
  if desk.opening is some(signed) {
    if @is_refused {
      <p class="notice trouble" role="alert">
        "The month end has to be after the signed close of {show.date(signed.closing)}, so it’s still "
        "{show.date(desk.month_end)}."
      </p>
    }
    <p class="notice">
      "This month opens at the balances that were signed for {show.date(signed.closing)}. Paste the rows "
      "that were booked after that. Any that last month counted are passed over, but for new shipment and arrival dates."
    </p>
  }
}

view ColumnGuide() {
  <section class="panel">
    <header>
      <h2>"What a ledger can have"</h2>
      <small class="muted">
        "In any order. Common English and Japanese headings are understood too."
      </small>
    </header>
    <dl class="guide">
      for column in Column.all {
        <div>
          <dt>
            {column.label} if column.is_required { <span class="badge">"Required"</span> }
          </dt>
          <dd>{explanation(column)}</dd>
        </div>
      }
    </dl>
  </section>
}
