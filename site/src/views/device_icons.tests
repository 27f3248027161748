import test_tabs { css, open_tab }

with test_tabs

const heater_key: List<Text> = [
  "O Optics heater", "T Tank heater", "P Port heater", "K Keel heater", "S Starboard heater",
]

test "each offer's heaters can be told apart without pointing" {
  tab = open_tab("/")
  tab.click("Trade-offs")
  expect tab.texts(css("[aria-label='16 years at 900 bit/s'] .initial")) == ["P", "S"]
  expect tab.texts(css("[aria-label='22 years at 0 bit/s'] .initial")) == ["O", "T", "P", "K", "S"]
  expect tab.texts(css(".heater-key > span")) == heater_key
}

test "the log's heaters can be told apart without pointing" {
  tab = open_tab("/")
  tab.click("Log")
  expect tab.texts(css(".log .initial")) == ["P", "K"]
  expect tab.texts(css(".heater-key > span")) == heater_key
}
