import test_tabs { BrowserTab, css, open_blank_tab, wait }
import ../helpers { press_all }

with test_tabs

// No paper can leave the leather.
fn is_off_the_paper(tab: BrowserTab) -> Bool {
  (stamp, picture) = (tab.bounding_box(css(".stamp")), tab.bounding_box(css(".board")))
  expect stamp.x >= picture.x and stamp.x + stamp.width <= picture.x + picture.width
  expect stamp.y >= picture.y
  not stamp.overlaps(tab.bounding_box(css(".board .leather")))
}

table Ending | desk: Int | word: Str | keys: Str {
  filed      | 1         | "FILED"   | "right left down right s up w right"
  spoiled    | 15        | "SPOILED" | "s s s up down up"
}

test "two seconds after a game ends, the stamp hides no paper" {
  set_time_limit(120s)
  (ending, tab) = (each(Ending.all), open_blank_tab())
  tab.set_reduced_motion(each(false, true))
  tab.visit("/?desk={ending.desk}")
  press_all(tab, ending.keys)
  wait(2s)
  expect tab.texts(css(".stamp")) == [ending.word] and is_off_the_paper(tab)
}
