import widgets/toasts

// Shows a warning until it's dismissed, or until the caller is stopped. So a task that runs while
// some trouble lasts has its notice for just that long, and doesn't bring back a dismissed one.
pub fn show_standing(notice: Str) {
  _ = await toasts.show_with_button(notice, "OK", kind: :warning, duration: 0s)
}
