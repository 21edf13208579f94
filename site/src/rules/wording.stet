import ./heat { second }

// Minutes and seconds. It rounds up, so that a countdown only shows 0:00 when it's over.
pub fn clock(time: Int) -> Text {
  seconds = time.ceil_div(second)
  "{seconds / 60}:{(seconds % 60).zero_pad(2)}"
}

// The time between two moments as their clocks show them, so that a list of times adds up.
pub fn span(from: Int, to: Int) -> Text {
  clock((to.ceil_div(second) - from.ceil_div(second)) * second)
}

// As in "dark, brown and golden".
pub fn listed(words: [Text]) -> Text {
  if words.size < 2 { return words.join("") }
  "{words[..words.size - 1].join(", ")} and {words[words.size - 1]}"
}

expect [0, 1, 59_001, 605_000].map(time => clock(time)) == ["0:00", "0:01", "1:00", "10:05"]
expect listed(["dark"]) == "dark" and listed(["dark", "brown", "pale"]) == "dark, brown and pale"
