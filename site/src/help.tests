import test_tabs { css, open_tab }

with test_tabs

test "the help leads back to the example, which is the only film with a welcome" {
  tab = open_tab("/")
  tab.click("New film")
  expect not tab.is_visible(css(".welcome"))
  tab.press("?")
  tab.click("Open the example")
  expect tab.is_visible(css(".welcome")) and tab.count(css(".event-row")) == 9
}
