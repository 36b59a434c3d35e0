import test_tabs { css, wait }
import ./visits { make_pushes, open_game, square }

with test_tabs

test "the gauge follows the total through a push and its wave" {
  tab = open_game(pushes: "E3-E2")
  expect tab.texts(css(".gauge p"))
    == ["Total 181 = boulders 92 + ice 89", "7 less to reach Turning"]
  expect tab.texts(css(".band[aria-current=true]")) == ["Drifting limit 6"]

  // The 3 comes two steps in and one ice goes, for 174. Then a 1 leaves from distance 6.
  tab.click(square("D4"))
  tab.hover(square("D5"))
  expect tab.attribute(css(".needle.now"), "style") == "left: 9.25%;"
  expect tab.attribute(css(".needle.coming"), "style") == "left: 15.75%;"
  tab.click(square("D5"))
  expect tab.texts(css(".total")) == ["Total 174 = boulders 86 + ice 88"]
  wait(3s)
  expect tab.texts(css(".gauge p"))
    == ["Total 168 = boulders 80 + ice 88", "19 less to reach Brisk"]
  expect tab.texts(css(".band[aria-current=true]")) == ["Turning limit 5"]
}

test "under Rough, the gauge says when ice boils at 2" {
  pushes =
    "D3-D4 C3-C2 F3-F4 B3-B4 A2-A1 B2-B1 E4-E5 B1-N A1-N D1-N E5-S B4-B5 E2-E1 B5-S E1-F1 C2-C1"
  tab = open_game(pushes: pushes, rules: :rough)
  expect tab.texts(css(".total, .boil"))
    == ["Total 104 = boulders 30 + ice 74", "Ice boils faster below 100"]
  make_pushes(tab, "C2-C1")
  expect tab.texts(css(".total, .boil"))
    == ["Total 99 = boulders 26 + ice 73", "Ice boils at 2 a push"]
  make_pushes(tab, "N-A1")
  expect tab.texts(css(".total")) == ["Total 99 = boulders 28 + ice 71"]
  tab.click("Undo")
  expect tab.texts(css(".total")) == ["Total 99 = boulders 26 + ice 73"]
}
