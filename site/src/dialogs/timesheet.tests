import random
import test_tabs { BrowserTab, css, open_blank_tab, open_tab }
import ../helpers/games { files_desk_500, press_all }
import ../helpers/pages { figures, said }
import ../rules/catalog { par_of }

with test_tabs

test "the week shows the stars that each desk has earned, and adds them up" {
  tab = open_tab("/")
  tab.store(:local, "best-scores", `{"best":[[1,3],[2,9],[5,30],[16,9]]}`)
  tab.reload()
  tab.click("Desks")
  expect tab.texts(css(".total")) == ["6 of 45 stars", "3 of 1455 stars"]
  expect [1, 2, 3, 5].map(number => tab.count(css("a[href='?desk={number}'] .earned")))
    == [3, 2, 0, 1]
  tab.click("Work overtime")
  expect tab.address() == "/?desk=17" and tab.count(css("dialog")) == 0
}

test "any desk can be opened, and choosing the one that's open keeps its game" {
  tab = open_tab("/")
  tab.click("Desks")
  expect tab.texts(css(".total")) == ["0 of 45 stars", "0 of 1455 stars"]
  tab.click(css(".desk", text: "15. Five to five"))
  expect tab.texts(css("hgroup p")) == ["Friday, desk 15"]
  press_all(tab, "down")
  tab.click("Desks")
  tab.press("up")
  tab.click(css(".desk[aria-current]"))
  expect figures(tab) == "Moves 1, Par 18, Best –, Bite in 2"
}

fn open_list(bests: Str, address: Str = "/") -> BrowserTab {
  tab = open_tab(address)
  tab.store(:local, "best-scores", "\{\"best\":[{bests}]}")
  tab.reload()
  tab.click("Desks")
  tab
}

fn link_to(number: Int) -> Text { ".desk[href='?desk={number}']" }

fn turn_to(tab: BrowserTab, page: Int) { tab.click(css("dialog nav button", text: "{page}")) }

test "overtime has its own stars and its own total" {
  tab = open_list("[16,9],[17,15],[18,21]")
  expect [16, 17, 18, 19].map(number => tab.count(css("{link_to(number)} .earned"))) == [3, 2, 1, 0]
  expect tab.texts(css(".total")) == ["0 of 45 stars", "6 of 1455 stars"]
  tab.click("Work overtime")
  expect tab.address() == "/?desk=19"
}

test "the last desk can be chosen from the list, and is then the one that's marked" {
  tab = open_list("")
  turn_to(tab, 5)
  tab.click(css(link_to(500)))
  expect tab.address() == "/?desk=500" and tab.count(css("dialog")) == 0
  expect figures(tab) == "Moves 0, Par 12, Best –, Bite in 3"
  tab.click("Desks")
  expect tab.texts(css(".desk[aria-current]")) == ["500"]
}

test "the list opens at the page that has the open desk" {
  set_time_limit(120s)
  number = each(16, 100, 101, 400, 401)
  tab = open_list("", address: "/?desk={number}")
  expect tab.texts(css(".desk[aria-current]")) == ["{number}"]
}

test "finishing an overtime desk shows in the list at once" {
  tab = open_tab("/?desk=500")
  press_all(tab, files_desk_500)
  tab.click("Desks")
  expect tab.count(css("{link_to(500)} .earned")) == 3
  expect tab.texts(css(".total")) == ["0 of 45 stars", "3 of 1455 stars"]
}

test "the pages list every overtime desk once, in order, with the stars of its best score" {
  set_time_limit(120s)
  var rng = random.new(1)
  stars = List.filled_by(501, _ => rng.below(4))

  // Scores for desks that don't exist mustn't count.
  var bests: List<Text> = ["[0,3]", "[501,3]"]
  for number in 1..=500 {
    if stars[number] > 0 {
      bests.push("[{number},{par_of(number) + 3 * (3 - stars[number])}]")
    }
  }

  tab = open_list(bests.join(","))
  expect tab.texts(css(".total"))
    == ["{stars[1..16].sum()} of 45 stars", "{stars[16..].sum()} of 1455 stars"]
  var listed = List<Text>()
  for page in 1..=5 {
    turn_to(tab, page)
    listed += tab.texts(css(".numbers .desk"))
    for number in max(page * 100 - 99, 16)..=page * 100 {
      expect tab.name_of(css(link_to(number))) == "{number} {stars[number]} of 3 stars"
    }
  }

  expect listed == List.filled_by(485, i => "{i + 16}")
}

test "with every desk finished, a visit and Work overtime both lead to the last" {
  tab = open_blank_tab()
  bests = List.filled_by(500, i => "[{i + 1},99]").join(",")
  tab.store(:local, "best-scores", "\{\"best\":[{bests}]}")
  tab.visit("/")
  expect tab.texts(css("hgroup > *")) == ["Overtime, desk 500", "After hours"]
  expect said(tab) == "Everyone else has gone home."
  tab.click("Desks")
  expect tab.texts(css(".total")) == ["15 of 45 stars", "485 of 1455 stars"]
  expect tab.attribute("Work overtime", "href") == "?desk=500"
}
