pub table Screen | label: Str {
  draw           | "Draw"
  rehearse       | "Rehearse"
  strip          | "Test strip"
  cook           | "Cook"
}

pub var shown = Screen.draw

pub fn show(screen: Screen) { @shown = screen }

// This is for a button inside a screen, which goes with it and may be far down a phone's page.
pub fn move_on_to(screen: Screen) {
  @shown = screen
  Window.focus("workshop")
  Window.scroll_to("workshop")
}
