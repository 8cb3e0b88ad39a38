// Which step of the work is showing.

pub table Screen | label: Str {
  ledgers        | "Ledgers"
  reconcile      | "Reconcile"
  correct        | "Correct"
  sign_off       | "Sign off"
}

pub var current = Screen.reconcile

pub fn go_to(screen: Screen) {
  @current = screen
  Window.scroll_into_view("top")
}
