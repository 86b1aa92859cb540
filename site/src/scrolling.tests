// What a scrolled page shows: always the bubble, and the desk too when a reply is asked for.
import test_tabs { BrowserTab, becomes_true, css, wait }
import ./helpers/games { loses_desk_2, press_all, slide_all }
import ./helpers/hands { Hand }
import ./helpers/pages { await_reply, offers, open_touch_screen, reply_to, said, scroll_to_bottom }
import ./helpers/phones { Phone, Standing, tightest, too_small }

with test_tabs

const board = css(".board")
const question = css(".controls .ask")

fn expect_bubble_and_desk(tab: BrowserTab, height: Int) {
  (bubble, desk) = (tab.bounding_box(css(".speech")), tab.bounding_box(board))
  expect 0.0 <= bubble.y and bubble.y + bubble.height <= desk.y
  expect desk.y + desk.height <= F64(height)
}

test "a hint and an answer are seen with the whole desk, on a phone that was scrolled down" {
  set_time_limit(120s)
  tab = open_touch_screen(360, 640, 15)
  if each(true, false) { tab.tap("Hush") }
  scroll_to_bottom(tab)
  tab.tap("Hint")
  await_reply(tab)
  expect said(tab).starts_with("Slide Budget 1 left")
  expect_bubble_and_desk(tab, 640)

  slide_all(tab, "Lunch menu left")
  scroll_to_bottom(tab)
  tab.tap(question)
  await_reply(tab)
  expect said(tab) == "Move 1, Lunch menu left, lost both par and the desk."
  expect_bubble_and_desk(tab, 640)
}

// These are upright and sideways, and the last three are too small to show the whole game.
const screens = [
  (360, 640), (412, 700), (736, 640), (667, 375), (844, 390), (320, 480), (360, 560), (568, 280),
]

test "however it's asked for and wherever the page was, a reply is seen with the whole desk" {
  set_time_limit(300s)
  tab = open_touch_screen(360, 640, 2)
  if each(true, false) { tab.tap("Hush") }
  tab.tap("Warn me")
  press_all(tab, loses_desk_2)
  for (width, height) in screens {
    tab.resize(width, height)

    // The second Q is for an answer that's already in the bubble.
    for (distance, key) in [(-2000.0, "h"), (2000.0, "h"), (70.0, "q"), (2000.0, "q")] {
      tab.scroll_by(css("aside"), 0.0, distance)
      reply_to(tab, key)
      expect_bubble_and_desk(tab, height)
    }

    press_all(tab, "z y")
    expect becomes_true(5s, () => offers(tab) == ["What went wrong?"])
    scroll_to_bottom(tab)
    tab.tap(css(".speech .ask"))
    await_reply(tab)
    expect_bubble_and_desk(tab, height)
  }
}

test "a reply is seen with the desk if the page was scrolled while the stapler thought" {
  set_time_limit(120s)
  tab = open_touch_screen(360, 640, 14)
  scroll_to_bottom(tab)
  press_all(tab, "down {each("h", "q")}")
  expect_bubble_and_desk(tab, 640)
  scroll_to_bottom(tab)
  expect said(tab).starts_with("Hang on.")
  await_reply(tab)
  expect_bubble_and_desk(tab, 640)
}

test "a reply doesn't scroll the page until the sheet is let go, and then only if it still stands" {
  set_time_limit(120s)
  tab = open_touch_screen(360, 640, 15)
  if each(true, false) { tab.tap("Hush") }
  for key in ["h", "q"] {
    for is_dropped in [false, true] {
      scroll_to_bottom(tab)
      desk = tab.bounding_box(board)
      drag = Hand.finger.press(tab, 6, 5)
      reply_to(tab, key)
      wait(200ms)
      expect tab.bounding_box(board) == desk
      if is_dropped { tab.press("r") }
      drag.lift()
      if is_dropped {
        expect tab.bounding_box(board) == desk
      } else {
        expect_bubble_and_desk(tab, 640)
      }

      tab.press("r")
    }
  }
}

test "words that weren't asked for leave the page where it is" {
  set_time_limit(120s)
  tab = open_touch_screen(360, 640, 2)
  tab.tap("Warn me")
  for (keys, words) in [
    ("left", "The lunch menu"),
    ("up", "That's the edge"),
    ("right", "The desk can't"),
    ("left", "Report spoiled"),
    ("h", "Report spoiled"),
  ] {
    expect_no_scroll(tab, keys, words)
  }

  // An answer only has the page scrolled when it's given, and not for as long as it stands.
  tab.press("z")
  reply_to(tab, "q")
  expect_no_scroll(tab, "up s w b b", "Move 2")
}

fn expect_no_scroll(tab: BrowserTab, keys: Str, words: Str) {
  scroll_to_bottom(tab)
  desk = tab.bounding_box(board)
  press_all(tab, keys)
  wait(1s)
  expect said(tab).starts_with(words) and tab.bounding_box(board) == desk
}

test "the bubble is in full view wherever the page is scrolled to, on a screen of any size" {
  set_time_limit(300s)
  var phone = Phone.at(each(Standing.all))
  for (width, height) in too_small + tightest {
    phone.resize(width, height)
    for distance in [-2000.0, 40.0, 80.0, 160.0, 2000.0] {
      phone.tab.scroll_by(css(".speech"), 0.0, distance)
      phone.expect_bubble()
    }
  }
}
