import test_tabs { BrowserTab, css, open_blank_tab, open_tab }
import ./helpers/page { tick }

with test_tabs

fn size_link(level: Level) -> Text { css(".sizes a:nth-child({Int(level) + 1})") }

// The number that each size's link leads to, from Hamlet to City.
fn places(tab: BrowserTab) -> List<Int> {
  Level.all.map(level => {
    href = tab.attribute(size_link(level), "href") else panic("{level.name} has no link")
    (_, number) = href.cut_text("?size={level.name}&no=")
    number?.to_int() else panic("{level.name} leads to {href}")
  })
}

test "a size leads back to the puzzle that was opened last, even after a reload" {
  tab = open_tab("/?size=city&no=4711")
  tab.click(size_link(:town))
  expect tab.title().starts_with("Town No. 1 ")
  tab.click("Next number")
  tab.click(size_link(:hamlet))
  tab.reload()
  expect places(tab) == [1, 1, 2, 4711]

  tab.click(size_link(:city))
  expect tab.title().starts_with("City No. 4711 ")
}

test "a size doesn't lead back to a puzzle that has its ✓, even if its grid has been cleared since" {
  tab = open_tab("/?size=hamlet&no=3")
  tick(tab, "A4 B2 C1 D3")
  if each(false, true) { tab.click("Clear") }
  expect places(tab) == [3, 1, 1, 1]
  tab.click(size_link(:town))
  expect places(tab) == [1, 1, 1, 1]
}

test "in an older save, the one puzzle that was last opened counts for its size" {
  tab = open_blank_tab()
  saved = `{"last_opened":{"level":"city","number":4711},"solved":[{"level":"hamlet","number":1},`
    + `{"level":"hamlet","number":2},{"level":"hamlet","number":3}]}`
  tab.store(:local, "progress", saved)
  tab.visit("/?size=town&no=1")
  expect places(tab) == [4, 1, 1, 4711] and tab.texts(css(".sizes small"))[0] == "3 solved"
}

test "a tab that hasn't heard of another's place doesn't lose it" {
  tab = open_tab("/")
  newer = `{"last_opened":{"level":"town","number":5},"left_at":[{"level":"city","number":7}]}`
  tab.store(:local, "progress", newer, is_heard: false)
  tab.click(size_link(:village))
  expect places(tab) == [1, 1, 5, 7]
}

test "two tabs share their places, but the size that's showing leads to what it shows" {
  first = open_tab("/?size=city&no=4711")
  second = open_tab("/?size=town&no=8")
  expect places(first) == [1, 1, 8, 4711] and places(second) == [1, 1, 8, 4711]

  second.click(size_link(:city))
  second.click("Previous number")
  expect places(first) == [1, 1, 8, 4711] and places(second) == [1, 1, 8, 4710]
  first.click(size_link(:town))
  expect places(first) == [1, 1, 8, 4710]
}

test "a puzzle that Back opens is the last that was opened" {
  tab = open_tab("/?size=village&no=5")
  tab.click("Next number")
  tab.back()
  tab.click(size_link(:hamlet))
  expect places(tab) == [1, 5, 1, 1]
}
