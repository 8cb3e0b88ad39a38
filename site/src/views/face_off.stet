// The two companies' balances, face to face across the gap.
import ../desk
import ../show

pub view FaceOff() {
  <section class="face-off" aria-label="Balances">
    <div class="seller">
      <h2>{desk.work.name_of(:seller)}</h2>
      <p>"says it is owed"</p>
      <strong id="seller-balance">{show.yen(desk.statement.seller_balance)}</strong>
    </div>
    <div class="gap">
      <h2>"Gap on {show.date(desk.closing)}"</h2>
      <strong id="gap">{show.yen(desk.statement.gap())}</strong>
    </div>
    <div class="buyer">
      <h2>{desk.work.name_of(:buyer)}</h2>
      <p>"says it owes"</p>
      <strong id="buyer-balance">{show.yen(desk.statement.buyer_balance)}</strong>
    </div>
  </section>
}
