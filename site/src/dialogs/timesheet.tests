import test_tabs { css, open_tab }
import ../helpers { figures, press_all }

with test_tabs

test "the week shows the stars that each desk has earned, and adds them up" {
  tab = open_tab("/")
  tab.store(:local, "best-scores", `{"best":[[1,3],[2,9],[5,30],[16,9]]}`)
  tab.reload()
  tab.click("Desks")
  expect tab.texts(css(".total")) == ["6 of 45 stars"]
  expect [1, 2, 3, 5].map(number => tab.count(css("a[href='?desk={number}'] .earned")))
    == [3, 2, 0, 1]
  tab.click("Work overtime")
  expect tab.address() == "/?desk=17" and tab.count(css("dialog")) == 0
}

test "any desk can be opened, and choosing the one that's open keeps its game" {
  tab = open_tab("/")
  tab.click("Desks")
  expect tab.texts(css(".total")) == ["0 of 45 stars"]
  tab.click(css(".desk", text: "15. Five to five"))
  expect tab.texts(css("hgroup p")) == ["Friday, desk 15"]
  press_all(tab, "down")
  tab.click("Desks")
  tab.press("up")
  tab.click(css(".desk[aria-current]"))
  expect figures(tab) == "Moves 1, Par 18, Best –, Bite in 2"
}
