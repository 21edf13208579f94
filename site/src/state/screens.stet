pub table Screen | label: Str {
  draw | "Draw"
  rehearse | "Rehearse"
  cook | "Cook"
}

pub var shown = Screen.draw

pub fn show(screen: Screen) { @shown = screen }
