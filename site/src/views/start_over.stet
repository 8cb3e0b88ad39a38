// Replaces all the work, once the accountant has agreed to lose it.
import widgets/dialog
import ../desk
import ../sample
import ../screens { Screen }
import ../work { Work, Workpaper }

pub fn start_blank() {
  today = desk.today()
  month_end = today.with_day(1).plus_days(-1) else today
  start_over(Workpaper(Work { month_end, closing: month_end }), :ledgers)
}

pub fn load_example() { start_over(Workpaper(sample.example()), :reconcile) }

pub action start_over(fresh: Workpaper, screen: Screen) {
  skip if running

  if desk.has_work_to_lose {
    is_agreed = await dialog.confirm(
      "Replace this reconciliation?",
      detail: "Its ledgers, corrections and notes will be erased from this browser.",
      accept: "Replace it",
      is_destructive: true,
    )
    if not is_agreed { return }
  }

  desk.replace_all(fresh)
  screens.go_to(screen)
}
