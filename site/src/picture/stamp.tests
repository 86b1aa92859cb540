import test_tabs { BrowserTab, css, open_blank_tab, wait }
import ../helpers/games { files_desk_1_over_par, press_all, spoils_desk_15 }

with test_tabs

// No paper can leave the leather.
fn is_off_the_paper(tab: BrowserTab) -> Bool {
  (stamp, picture) = (tab.bounding_box(css(".stamp")), tab.bounding_box(css(".board")))
  expect stamp.x >= picture.x and stamp.x + stamp.width <= picture.x + picture.width
  expect stamp.y >= picture.y
  not stamp.overlaps(tab.bounding_box(css(".board .leather")))
}

table Ending | desk: Int | word: Str | keys: Str {
  filed      | 1         | "FILED"   | files_desk_1_over_par
  spoiled    | 15        | "SPOILED" | spoils_desk_15
}

test "two seconds after a game ends, the stamp hides no paper" {
  set_time_limit(120s)
  (ending, tab) = (each(Ending.all), open_blank_tab())
  tab.set_reduced_motion(each(false, true))
  tab.visit("/?desk={ending.desk}")
  press_all(tab, ending.keys)
  wait(2s)
  expect tab.texts(css(".stamp")) == [ending.word] and is_off_the_paper(tab)
}
