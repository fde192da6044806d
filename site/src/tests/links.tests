// Links to caves, right and wrong.
import test_tabs { BrowserTab, css, open_tab, wait }
import ./helpers/screen { cells }

with test_tabs

test "a link names a cave, and a broken one leads to the first" {
  expect open_tab("/?cave=5").title() == "The Old King · Three Winters in the Cave"
  expect open_tab("/?cave=large-7").count(css(".cave .ice-column")) == 8
  expect open_tab("/?cave=99", browser: "other").title() == "The Porch · Three Winters in the Cave"
}

// The page makes its caves in JavaScript, so this checks that it agrees with rules/cave.tests.
test "a link of each size shows the totals that it always has" {
  set_time_limit(120s)
  shown = ["small-7", "medium-7", "large-7"].map(
    id => open_tab("/?cave={id}").texts(css(".survey b")).join("")
  )
  expect shown == [
    "122111000222312332112433331234322444333",
    "132211121211120113442323331333111345444345344311",
    "121230023332321011234642334544421112356676656664211",
  ]
}

test "a shared link brings a friend to the same uncharted cave, without the sketch" {
  tab = open_tab("/")
  tab.click("Caves")
  tab.click("New medium cave")
  expect tab.count(css(".cave .ice-column")) == 6
  (blank, totals) = (cells(tab, 1), tab.texts(css(".survey b")))
  tab.press_in("A hanging tip", "down")
  tab.click("Share")
  expect tab.copied()?.ends_with(tab.address()) == true

  friend = open_tab(tab.address(), browser: "friend")
  expect friend.texts(css(".survey b")) == totals
  expect cells(friend, 1) == blank and cells(tab, 1) != blank
}

test "Share names the cave even when the address doesn't" {
  tab = open_tab("/?cave=medium-7")
  tab.visit("/")
  tab.click("Share")
  expect tab.copied()?.ends_with("/?cave=medium-7") == true
}

const notice = "That link names no cave, so The Early Guest was opened instead."

fn play_and_follow(link: Str) -> BrowserTab {
  tab = open_tab("/?cave=3")
  tab.click("A rising rate 1")
  tab.visit(link)
  tab
}

test "a wrong link says which cave was opened instead, and the address names that one" {
  id = each("13", "huge-5", "large-100000", "%20")
  tab = play_and_follow("/?cave={id}")
  wait(1h)
  expect tab.is_visible("The Early Guest") and tab.is_visible(notice)
  expect tab.address() == "/?cave=3"
  tab.reload()
  expect tab.is_visible("The Early Guest") and tab.count(css(".toast")) == 0
}

test "a right link, an empty one and none at all get no notice" {
  for link in ["/?cave=", "/", "/?cave=03", "/?cave=small-7"] {
    tab = play_and_follow(link)
    expect tab.count(css(".toast")) == 0 and tab.address() == link
  }
}

test "the notice outlasts a move, and goes when it's dismissed" {
  tab = play_and_follow("/?cave=13")
  tab.click("A rising rate 2")
  expect tab.is_visible(notice)
  tab.click(each("OK", "Dismiss"))
  expect not tab.is_visible(notice)
}

test "the notice goes when another cave is chosen, and Back skips the wrong link" {
  tab = open_tab("/?cave=5")
  open_tab("/?cave=3").close()
  tab.visit("/?cave=13")
  tab.click("Caves")
  expect tab.is_visible(notice)
  tab.click("2. Fox's Larder")
  expect tab.count(css(".toast")) == 0
  for address in ["/?cave=3", "/?cave=5"] {
    tab.back()
    expect tab.address() == address and tab.count(css(".toast")) == 0
  }
}
