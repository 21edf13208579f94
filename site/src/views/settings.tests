import test_tabs { open_tab, role }

with test_tabs

test "each row of settings has its name, and the backings and paces have tips" {
  tab = open_tab("/")
  expect ["Backing", "Backing shade", "Your pace"].flat_map(name => tab.texts(role(:group, name)))
    == ["Cut-out Round Lace", "Pale Golden Brown", "Careful Steady Quick"]
  expect ["Round", "Pale backing", "Quick"].map(button => tab.attribute(button, "data-tip") else "")
    == ["The picture is set in a round pancake.", "", "8 cm of line a second"]
  tab.click("Cook")
  expect tab.texts(role(:group, "How the guide runs")) == ["Keep time Wait for me"]
  tab.click("Wait for me")
  expect tab.is_visible("The guide stays on each pour until you press Poured.")
}
