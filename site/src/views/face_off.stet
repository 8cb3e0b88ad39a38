// The two companies' balances, face to face across the gap.
import ../desk
import ../line { Side }
import ../show

pub view FaceOff() {
  <Band
    seller={desk.statement.seller_balance}
    buyer={desk.statement.buyer_balance}
    title="Gap on {show.date(desk.closing)}"
  >
    view caption(side) {
      if side == :seller { "says it is owed" } else { "says it owes" }
    }
  </Band>
}

pub view FaceOffAfterCorrections() {
  live seller_change = desk.settlement.seller_balance - desk.statement.seller_balance
  live buyer_change = desk.settlement.buyer_balance - desk.statement.buyer_balance

  <Band
    seller={desk.settlement.seller_balance}
    buyer={desk.settlement.buyer_balance}
    title="Gap left on {show.date(desk.closing)}"
  >
    view caption(side) {
      "after corrections of "
      <span class="change">
        {show.signed_yen(if side == :seller { @seller_change } else { @buyer_change })}
      </span>
    }
  </Band>
}

view Band(seller: Int, buyer: Int, title: Str, caption: view(Side)) {
  <section class="face-off" aria-label="Balances">
    <div class="seller">
      <h2>{desk.work.name_of(:seller)}</h2>
      <p>caption(:seller)</p>
      <strong>{show.yen(seller)}</strong>
    </div>
    <div class="gap">
      <h2>{title}</h2>
      <strong id="gap">{show.yen(seller - buyer)}</strong>
    </div>
    <div class="buyer">
      <h2>{desk.work.name_of(:buyer)}</h2>
      <p>caption(:buyer)</p>
      <strong>{show.yen(buyer)}</strong>
    </div>
  </section>
}
