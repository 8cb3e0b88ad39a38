// One company's name and ledger, and how that was read.
import icons { Icon }
import uploads { DropZone, FileButton }
import extra/code_view { CodeField, Mark }
import widgets/toasts
import ../desk
import ../extract { Extract }
import ../line { Side }
import ../show

const most_problems_listed = 8

pub view LedgerPane(side: Side, extract: Extract) {
  live saved_text = desk.work.company(side).ledger

  // The field needs a var of its own, which has to follow an Undo or a file that's opened.
  var text = desk.work.company(side).ledger
  task follow_saved_text {
    restart on @saved_text

    @text = @saved_text
  }

  live marks = extract.ledger.problems.map(problem => Mark {
    line: Size(problem.line_number),
    start: 0,
    end: 10_000,
  })

  <DropZone class="panel ledger-{side.name}" on.files={for file in value { open_file(side, file) }}>
    <header>
      <h2>
        if side == :seller { "Seller’s receivables" } else { "Buyer’s payables" }
      </h2>
      <FileButton
        class="small"
        aria-label="Open the {side.name}’s file"
        accept=".csv,.tsv,.txt"
        multiple={false}
        disabled={desk.is_signed}
        on.files={for file in value { open_file(side, file) }}
      >
        <Icon name={icons.folder_open}/>"Open a file"
      </FileButton>
    </header>
    <label>
      "{side.label}’s name"
      <input
        readonly={desk.is_signed}
        value={desk.work.company(side).name}
        on.input={desk.set_name(side, value)}
      />
    </label>
    <CodeField
      aria-label="{side.label}’s ledger"
      placeholder="Copy the rows and their headings from a spreadsheet, and paste them here."
      indent="\t"
      marks={@marks}
      disabled={desk.is_signed}
      value={edit @text}
      on.input={
        is_pasted = event.input_type is "insertFromPaste" | "insertFromDrop"
        desk.set_ledger(side, @text, is_from_key: not is_pasted)
      }
    />
    <WhatWasRead extract={extract}/>
  </DropZone>
}

action open_file(side: Side, file: File) {
  queue if running

  if await Files.read_text(file) is some(text) {
    desk.set_ledger(side, text)
  } else {
    toasts.show(
      "That file isn’t UTF-8 text. Open it in a spreadsheet, and paste its rows.",
      kind: :error,
    )
  }
}

view WhatWasRead(extract: Extract) {
  live dates = extract.ledger.lines.map(line => line.booked)
  live late_count = extract.ledger.lines.count(line => line.origin == :late)

  <div class="what-was-read" role="status">
    if @dates.min() is some(first) and @dates.max() is some(last) {
      <p class="status success">
        "{extract.ledger.lines.size.with_noun("line", "lines")} read, from {show.date(first)} to {show.date(last)}"
      </p>
    }
    if desk.opening is not none {
      <p class="status passed-over">
        "Passed over as counted already: {extract.passed_over.size.with_noun("row", "rows")}"
      </p>
    }
    if not extract.new_dates.is_empty() {
      <p class="status warning">
        "Brought new shipment or arrival dates: {extract.new_dates.size.with_noun("row", "rows")}"
      </p>
    }
    if @late_count > 0 {
      <p class="status warning">
        "{@late_count.with_noun("late entry", "late entries")}, dated on or before the signed close"
      </p>
    }
    if extract.ledger.title_rows > 0 {
      <p class="status warning">
        "Passed over as a title: {extract.ledger.title_rows.with_noun("row", "rows")} above the headings"
      </p>
    }
    if not extract.ledger.ignored_headings.is_empty() {
      <p class="status warning">"Columns not used: {extract.ledger.ignored_headings.join(", ")}"</p>
    }
    for at, problem in extract.ledger.problems key at {
      if at >= most_problems_listed { continue }
      <p class="status danger">"Line {problem.line_number}: {problem.message}"</p>
    }
    if extract.ledger.problems.size > most_problems_listed {
      <p class="status danger">"And {extract.ledger.problems.size - most_problems_listed} more"</p>
    }
  </div>
}
