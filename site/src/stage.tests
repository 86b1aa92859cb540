// How much room the desk gets, with Hush and without, and that the bubble's coming moves no button.
import test_tabs { css }
import ./helpers/hands { grid_on }
import ./helpers/pages { has_bubble, open_touch_screen, open_wide, said }
import ./helpers/phones { Phone, Standing, large_enough, tightest, too_small }

with test_tabs

test "Hush makes the fullest desk's squares wide enough for a finger, with all still in view" {
  var phone = Phone(tightest[0], 15)
  tab = copy phone.tab
  tab.tap("Hush")
  for _ in 0..2 {
    expect not has_bubble(tab) and grid_on(tab).side >= 42.0
    phone.expect_whole_game()
    tab.reload()
  }

  tab.tap("Hush")
  expect has_bubble(tab) and said(tab) == "The last desk of the week. I'd say I'll miss you."
  phone.resize(667, 375)
  unhushed = grid_on(tab).side
  tab.tap("Hush")
  expect not has_bubble(tab) and grid_on(tab).side >= unhushed
  phone.expect_whole_game()
}

test "no button moves as a hushed bubble comes and goes, for a hint and a finish" {
  phone = Phone(each(tightest), 1)
  tab = phone.tab
  tab.tap("Hush")
  places = css(".controls button, .layers button")
  before = tab.bounding_boxes(places)
  for (target, words) in [
    ("Hint", "Slide Budget 1 right"),
    ("Slide right", ""),
    ("Slide right", ""),
    ("Slide down", "All filed."),
  ] {
    tab.tap(target)
    expect said(tab).starts_with(words) and has_bubble(tab) == not words.is_empty()
    phone.expect_whole_game()
    expect tab.bounding_boxes(places) == before
  }

  expect tab.count(css(".speech .earned")) == 3
  tab.tap("Next desk")
  expect tab.address() == "/?desk=2" and not has_bubble(tab)
}

test "on every screen, a hushed game is as much in view, and no button moves for the bubble" {
  set_time_limit(300s)
  standing = each(Standing.advised, :spoiled, :over_par, :answered)
  var phone = Phone.at(standing)

  // An ended game only loses its bubble by changing, which may rewrap the reports above the pile.
  (key, desk_and_buttons) = if standing == :advised {
    ("s", ".board, .controls button, .layers button")
  } else {
    ("z", ".board, .controls button")
  }

  screens = large_enough() + too_small
  phone.tab.press("b")
  expect has_bubble(phone.tab)
  out = phone.places_on(screens, desk_and_buttons)
  phone.tab.press(key)
  expect not has_bubble(phone.tab)
  for i, away in phone.places_on(screens, desk_and_buttons) {
    expect (screens[i], away[1..]) == (screens[i], out[i][1..]) and away[0].width >= out[i][0].width
  }
}

test "on every screen, a hushed desk takes the bubble's room, or else all the width there is" {
  set_time_limit(300s)
  var phone = Phone(tightest[0], each(7, 15))
  tab = copy phone.tab
  for (width, height) in large_enough() + too_small {
    phone.resize(width, height)
    (bubble, usual) = (tab.bounding_box(css(".speech")), tab.bounding_box(css(".board")))
    tab.press("b")
    desk = tab.bounding_box(css(".board"))
    spare = F64(width) - desk.width
    panel = tab.bounding_box(css("aside"))
    beside = if panel.x > desk.x + desk.width { panel.width } else { 0.0 }

    // The margins and the gap come to 72 pixels beside the panel, and 16 over it.
    is_full_width = spare - beside <= (if beside > 0.0 { 72.0 } else { 16.0 })
    expect desk.width >= usual.width and (is_full_width or (desk.y - bubble.y).abs() < 1.0)
    tab.press("b")
  }
}

// `usual` and `hushed` are the widths of the desk's whole picture, in pixels.
table Device | width: Int | height: Int | is_touch: Bool | usual: F64 | hushed: F64 {
  upright    | 360        | 640         | true           | 250.0      | 344.0
  sideways   | 667        | 375         | true           | 296.0      | 331.0
  narrow     | 1247       | 768         | false          | 668.0      | 754.0
  wide       | 1248       | 768         | false          | 616.0      | 616.0
}

test "each layout gives the fullest desk its width, and only a wide window shows the trail" {
  set_time_limit(120s)
  device = each(Device.all)
  tab = if device.is_touch {
    open_touch_screen(device.width, device.height, 15)
  } else {
    open_wide(15)
  }

  tab.resize(device.width, device.height)
  for width in [device.usual, device.hushed] {
    expect tab.bounding_box(css(".board")).width.round() == width
    expect tab.is_visible(css(".trail")) == (device == :wide)
    tab.click("Hush")
  }
}
