import test_tabs { open_tab }
import ./exports { Format }

with test_tabs

test "the script is copied, and downloaded in each format" {
  tab = open_tab("/")
  tab.click("Script")
  for format in Format.all {
    tab.click("Download")
    tab.click(format.label)
  }

  files = tab.downloads()
  expect files.map(file => file.name)
    == ["txt", "csv", "vtt"].map(ending => "The Keeper's Birthday.{ending}")
  expect files[0].text().contains("6. 0:54.9, for 1.5 s (film time 0:53.4)")
  expect files[1].text().contains("Film time")
  expect files[2].text().contains("00:00:54.900 --> 00:00:56.400\nA sagging cake.")

  tab.click("Copy")
  expect tab.copied() == files[0].text()
}
