pub table Screen | title: Str {
  bench          | "Bench"
  debrief        | "Debrief"
  logbook        | "Logbook"
}

pub var screen = Screen.bench

pub fn show(next: Screen) {
  @screen = next
  Window.scroll("html", 0, 0)
}

pub fn show_debrief() {
  show(:debrief)
  Window.focus("verdict")
}
