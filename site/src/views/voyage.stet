// A shipment's voyage, on the same days as the timeline, with the closing date drawn across it.
import icons { Icon }
import ../desk
import ../summary { Voyage }
import ../timeline { position }

pub view VoyageLine(voyage: Voyage, is_in_transit: Bool) {
  live closing = position(desk.closing, desk.month_end).round_to(1)

  <div
    class="voyage layer-transit"
    class.at-sea={is_in_transit}
    role="img"
    aria-label={voyage.text()}
    data-tip={voyage.text()}
  >
    if voyage.shipped is some(shipped) and voyage.arrived is some(arrived) {
      // A voyage that runs off the timeline is cut just outside it, where its end can't be seen.
      start = position(shipped, desk.month_end).clamp(-10.0, 110.0)
      end = position(arrived, desk.month_end).clamp(start, 110.0)
      <span
        class="route"
        style.left="{start.round_to(1)}%"
        style.width="{(end - start).round_to(1)}%"
      ></span>
    }
    <span class="closing" style.left="{@closing}%"></span>
    if is_in_transit {
      <span class="ship" style.left="{@closing}%"><Icon name={icons.ship}/></span>
    }
  </div>
}
