// Chooses which side corrects a difference.
import icons { Icon }
import ../corrections { Difference }
import ../desk
import ../item { Item }
import ../line { Side }
import ../summary

pub view Assigner(difference: Difference, item: Item) {
  live assigned = desk.work.assignments.get(difference)
  live suggested = desk.suggested_sides.get(difference)
  live subject = "{summary.name(item)}, {difference.layer.label}"

  <div class="segmented assigner" role="group" aria-label="Who corrects {@subject}">
    for side in Side.all {
      <button
        class="small"
        disabled={desk.is_signed}
        aria-label="{side.label} corrects {@subject}"
        aria-pressed={@assigned == side}
        data-tip={if @suggested == side { "Suggested" } else { none }}
        on.click={desk.assign(difference, if @assigned == side { none } else { side })}
      >
        if @assigned == side {
          <Icon name={icons.check}/>
        } else if @suggested == side {
          <Icon name={icons.lightbulb}/>
        }
        <span>{side.label}<span class="wide-only">" corrects"</span></span>
      </button>
    }
  </div>
}
