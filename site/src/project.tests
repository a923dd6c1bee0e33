import test_tabs { open_tab, role }

with test_tabs

test "the film is still there after a reload" {
  tab = open_tab("/")
  tab.type("Film title", "Low Tide")
  tab.reload()
  expect tab.value("Film title") == "Low Tide"
}

test "two tabs keep each other's changes, and neither can undo the other's" {
  first = open_tab("/")
  second = open_tab("/")
  first.type("Film title", "Low Tide")
  second.type("Short wording", "Dusk.")
  expect first.value("Short wording") == "Dusk." and second.value("Film title") == "Low Tide"
  expect first.is_disabled("Undo") and second.is_enabled("Undo")
}

test "the page says so if the saved film is damaged" {
  tab = open_tab("/")
  tab.store(:local, "film", `{"title":"Cut sho`)
  tab.reload()
  expect tab.has_text(role(:alert), "The film that this browser kept can't be read")
}
