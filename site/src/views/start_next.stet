// Goes on from a signed month to the next.
import icons { Icon }
import widgets/dialog
import widgets/toasts
import ../desk
import ../next_month
import ../screens
import ../show
import ../work { Workpaper }
import ./files

pub view NextMonth() {
  <section class="panel">
    <h2>"Next month"</h2>
    <p class="muted">
      "It opens at the corrected balances, with the differences that are still open."
    </p>
    <button on.click={start_next_month()}>
      <Icon name={icons.calendar_plus}/>"Start next month"
    </button>
  </section>
}

action start_next_month() {
  skip if running

  asked_about = copy desk.paper
  is_agreed = await dialog.confirm(
    "Start the month after {show.date(desk.closing)}?",
    detail: "This month’s file will be downloaded, and the next month will replace it in this browser. "
      + "Keep that file, since it’s the only way back. This month’s corrections are taken as posted.",
    accept: "Download and start",
  )
  if not is_agreed { return }

  // Another tab may have reopened or replaced the work meanwhile.
  if desk.paper == asked_about and next_month.after(asked_about) is some(next) {
    files.download_work()
    desk.replace_all(Workpaper(next))
    screens.go_to(:ledgers)
  } else {
    toasts.show("No month can be started from the work as it now stands.", kind: :error)
  }
}
