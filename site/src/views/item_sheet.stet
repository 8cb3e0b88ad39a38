// One item in full: its story, each side's lines, and what's to be done about it.
import icons { Icon }
import widgets/dialog
import ../books { Explained }
import ../corrections { differences_in }
import ../desk
import ../item { Item }
import ../line { Line, Side }
import ../notes
import ../show
import ../story
import ../summary
import ./assigner { Assigner }
import ./partner { Partner }
import ./voyage { VoyageLine }

// The open item is known by one of its lines, so that it stays open as it's paired or separated.
var opened: Line? = none

pub fn open(item: Item) { @opened = summary.main_line(item.lines) }

pub view OpenItem() {
  line = @opened else return
  explained = desk.statement.explained_items.first_where(
    explained => explained.item.lines.has(line)
  ) else return

  <ItemSheet explained={explained} on.close={@opened = none}/>
}

view ItemSheet(explained: Explained, on.close) {
  live lines = explained.item.lines
  live reference = summary.name(explained.item)
  live voyage = summary.voyage(@lines)

  <dialog.Sheet side={:right} class="item-sheet" aria-label={@reference} on.close={on.close()}>
    <div class="heading">
      <div>
        <h2>{@reference}</h2>
        <p class="muted">"{summary.memo(@lines)} · {explained.item.basis.label}"</p>
      </div>
      <strong>{show.signed_yen(explained.layers.total())}</strong>
      <button class="ghost icon" aria-label="Close" on.click={on.close()}>
        <Icon name={icons.x}/>
      </button>
    </div>
    <p class="story">
      {story.tell_all(explained, desk.closing, desk.work.usual_ownership, desk.alike)}
    </p>
    if @voyage.shipped is not none and @voyage.arrived is not none {
      <figure>
        <VoyageLine voyage={@voyage} is_in_transit={explained.layers.transit != 0}/>
        <figcaption>{@voyage.text()}</figcaption>
      </figure>
    }
    <div class="facing">
      for side in Side.all {
        <Lines side={side} lines={@lines.filter(line => line.side == side)}/>
      }
    </div>
    if not desk.is_signed { <Partner key={explained.item.id} item={explained.item}/> }
    if not differences_in(explained).is_empty() { <h3>"Who corrects it"</h3> }
    for difference in differences_in(explained) key difference.layer {
      <div class="difference">
        <span class="layer-chip layer-{difference.layer.name}">
          "{difference.layer.label} " <b>{show.signed_yen(difference.yen)}</b>
        </span>
        <Assigner difference={difference} item={explained.item}/>
      </div>
    }
    if desk.agreed.has(explained) {
      <p class="muted">
        "It’s part of the agreed balance brought forward, so its note isn’t exported."
      </p>
    }
    <label>
      "Note for the reconciliation"
      <textarea
        key={explained.item.id}
        rows="2"
        readonly={desk.is_signed}
        value={notes.on_item(desk.work.notes, explained.item)}
        on.input={desk.set_note(explained.item, value)}
      ></textarea>
    </label>
  </dialog.Sheet>
}

view Lines(side: Side, lines: List<Line>) {
  <div class="lines {side.name}">
    <h3>{desk.work.name_of(side)}</h3>
    for at, line in lines key at {
      <div class="line" class.late={line.booked > desk.closing}>
        <b>"{line.kind.label} {line.reference}"</b>
        if line.kind == :revaluation {
          <span>"{show.signed_yen(line.yen())} on {line.currency}"</span>
        } else {
          <span>"{show.amount(line.amount(), line.currency)} = {show.yen(line.yen())}"</span>
        }
        if show.rate(line) is some(rate) { <small>"At ¥{rate} to the {line.currency}"</small> }
        if line.fees.amount != 0 and line.kind != :fee {
          <small>"Includes fees of {show.amount(line.fees.amount, line.currency)}"</small>
        }
        <small>
          match line.origin {
            :this_month => "Line {line.number}, booked {show.day(line.booked)}"
            :late => "Line {line.number}, a late entry, booked {show.date(line.booked)}"
            :earlier(_) => "Brought forward, booked {show.date(line.booked)}"
          }
          if line.booked > desk.closing { ", after the close" }
        </small>
      </div>
    }
    if lines.is_empty() { <div class="line late">"Nothing in this ledger"</div> }
  </div>
}
