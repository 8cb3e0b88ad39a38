// Lets the accountant overrule the pairing.
import icons { Icon }
import text_search
import widgets/combobox { Combobox }
import ../desk
import ../item { Item }
import ../line { Line }
import ../show
import ../summary

const most_offered = 30

pub view Partner(item: Item) {
  match item.basis {
    :none_found => <PartnerSearch line={summary.main_line(item.lines)}/>
    :reference | :no_invoice => {}
    :currencies | :amount | :netted | :hand | :credited => <button
      class="small separate"
      on.click={desk.separate(item)}
    >
      <Icon name={icons.unlink}/>"These don’t belong together"
    </button>
  }
}

view PartnerSearch(line: Line) {
  var typed = ""

  // The nearest in value come first, since a partner is usually about the same size.
  live offered = {
    var others = desk.books.items
      .filter(item => item.basis == :none_found)
      .map(item => summary.main_line(item.lines))
    others.retain(
      other => other.side != line.side and text_search.contains(describe(other), @typed)
    )
    others.sort_by(other => (other.yen() - line.yen()).abs())
    others.truncate(most_offered)
    others
  }

  <label>
    "Pair with a {line.side.other().name}’s document"
    <Combobox
      text={@typed}
      options={@offered}
      placeholder="Search those that have no partner"
      no_options="There’s no such document without a partner."
      on.input={@typed = value}
      on.pick={desk.pair(line, value)}
    >
      view row(other) { {describe(other)} }
    </Combobox>
  </label>
}

fn describe(line: Line) -> Text {
  "{line.reference} · {show.amount(line.amount(), line.currency)} · {show.day(line.booked)}"
}
