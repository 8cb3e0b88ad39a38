// The two companies' balances, face to face across the gap.
import ../desk
import ../show

pub view FaceOff() {
  <Band
    seller={desk.statement.seller_balance}
    buyer={desk.statement.buyer_balance}
    title="Gap on {show.date(desk.closing)}"
    seller_caption="says it is owed"
    buyer_caption="says it owes"
  />
}

pub view FaceOffAfterCorrections() {
  live seller = desk.settlement.seller_balance
  live buyer = desk.settlement.buyer_balance

  <Band
    seller={@seller}
    buyer={@buyer}
    title="Gap left on {show.date(desk.closing)}"
    seller_caption="after corrections of {show.signed_yen(@seller - desk.statement.seller_balance)}"
    buyer_caption="after corrections of {show.signed_yen(@buyer - desk.statement.buyer_balance)}"
  />
}

view Band(seller: Int, buyer: Int, title: Str, seller_caption: Str, buyer_caption: Str) {
  <section class="face-off" aria-label="Balances">
    <div class="seller">
      <h2>{desk.work.name_of(:seller)}</h2>
      <p>{seller_caption}</p>
      <strong>{show.yen(seller)}</strong>
    </div>
    <div class="gap">
      <h2>{title}</h2>
      <strong id="gap">{show.yen(seller - buyer)}</strong>
    </div>
    <div class="buyer">
      <h2>{desk.work.name_of(:buyer)}</h2>
      <p>{buyer_caption}</p>
      <strong>{show.yen(buyer)}</strong>
    </div>
  </section>
}
