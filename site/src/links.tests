// Links that name no cave.
import test_tabs { BrowserTab, css, open_tab, wait }

with test_tabs

const notice = "That link names no cave, so The Early Guest was opened instead."

fn play_and_follow(link: Str) -> BrowserTab {
  tab = open_tab("/?cave=3")
  tab.click("A rising rate 1")
  tab.visit(link)
  tab
}

test "a wrong link says which cave was opened instead, and the address names that one" {
  id = each("13", "huge-5", "large-100000", "%20")
  tab = play_and_follow("/?cave={id}")
  wait(1h)
  expect tab.is_visible("The Early Guest") and tab.is_visible(notice)
  expect tab.address() == "/?cave=3"
  tab.reload()
  expect tab.is_visible("The Early Guest") and tab.count(css(".toast")) == 0
}

test "a right link, an empty one and none at all get no notice" {
  for link in ["/?cave=", "/", "/?cave=03", "/?cave=small-7"] {
    tab = play_and_follow(link)
    expect tab.count(css(".toast")) == 0 and tab.address() == link
  }
}

test "the notice outlasts a move, and goes when it's dismissed" {
  tab = play_and_follow("/?cave=13")
  tab.click("A rising rate 2")
  expect tab.is_visible(notice)
  tab.click(each("OK", "Dismiss"))
  expect not tab.is_visible(notice)
}

test "the notice goes when another cave is chosen, and Back skips the wrong link" {
  tab = open_tab("/?cave=5")
  open_tab("/?cave=3").close()
  tab.visit("/?cave=13")
  tab.click("Caves")
  expect tab.is_visible(notice)
  tab.click("2. Fox's Larder")
  expect tab.count(css(".toast")) == 0
  for address in ["/?cave=3", "/?cave=5"] {
    tab.back()
    expect tab.address() == address and tab.count(css(".toast")) == 0
  }
}

test "on a laptop, the notice doesn't cover the slider" {
  tab = open_tab("/?cave=13")
  tab.resize(1280, 800)
  wait(1s)
  for part in [".timeline", ".stops", ".board", ".tools"] {
    expect not tab.bounding_box(css(".toast")).overlaps(tab.bounding_box(css(part)))
  }
}
