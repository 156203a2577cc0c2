import test_tabs { open_tab, role }
import ./helpers/page { rows, settle_button, square }

test "the instructions open, and close by their button or by Escape" with test_tabs {
  tab = open_tab("/")
  tab.click("How to play")
  expect tab.has_text(role(:dialog), "Each lettered handle closes one numbered valve")
  for news in ["Cross off", "Strike a way", settle_button, "help you find a way"] {
    expect tab.has_text(role(:dialog), news)
  }

  if each(true, false) { tab.click("To the pump house") } else { tab.press("escape") }
  expect tab.count(role(:dialog)) == 0
}

test "Ctrl+Z undoes straight after the instructions have said so" with test_tabs {
  tab = open_tab("/")
  tab.click(square("A1"))
  tab.click("How to play")
  tab.click("To the pump house")
  tab.press("ctrl+z")
  expect rows(tab)[0] == "____"
}
