// A held Enter presses a button over and over. A button that should count it once calls this when a
// key goes down.
pub fn ignore_held_enter(event: KeyEvent) {
  if event.repeat and event.key == "Enter" { event.prevent_default() }
}
