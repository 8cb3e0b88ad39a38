// What the accountant should know before she trusts the figures.
import ../desk
import ../screens

pub view Notices() {
  if desk.problem_count > 0 and screens.current != :ledgers {
    <div class="notice trouble" role="alert">
      <span>
        "These figures are incomplete, because the ledgers have "
        "{desk.problem_count.with_noun("problem", "problems")}."
      </span>
      <button class="small" on.click={screens.go_to(:ledgers)}>"Show me"</button>
    </div>
  }
}

pub view NothingYet() {
  <section class="panel empty">
    <h2>"There’s nothing to compare yet"</h2>
    <p>"Paste the seller’s and the buyer’s ledgers, and their differences will show here."</p>
    <button class="primary" on.click={screens.go_to(:ledgers)}>"Paste the ledgers"</button>
  </section>
}
