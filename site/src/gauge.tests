import test_tabs { css, wait }
import ./visits { open_game, square }

with test_tabs

test "the gauge follows the total through a push and its wave" {
  tab = open_game(pushes: "E3-E2")
  expect tab.texts(css(".gauge p"))
    == ["Total 181 = boulders 92 + ice 89", "7 less to reach Turning"]
  expect tab.texts(css(".band[aria-current=true]")) == ["Drifting limit 6"]

  // The 3 comes two steps in and one ice goes, for 174. Then a 1 leaves from distance 6.
  tab.click(square("D4"))
  tab.hover(square("D5"))
  expect tab.attribute(css(".needle.now"), "style") == "left: 9.25%;"
  expect tab.attribute(css(".needle.coming"), "style") == "left: 15.75%;"
  tab.click(square("D5"))
  expect tab.texts(css(".total")) == ["Total 174 = boulders 86 + ice 88"]
  wait(3s)
  expect tab.texts(css(".gauge p"))
    == ["Total 168 = boulders 80 + ice 88", "19 less to reach Brisk"]
  expect tab.texts(css(".band[aria-current=true]")) == ["Turning limit 5"]
}
