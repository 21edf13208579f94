pub table Screen | label: Str {
  draw           | "Draw"
  rehearse       | "Rehearse"
  strip          | "Test strip"
  cook           | "Cook"
}

pub var shown = Screen.draw

pub fn show(screen: Screen) { @shown = screen }
