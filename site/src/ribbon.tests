import test_tabs { BrowserTab, css, open_tab }
import ./helpers { choose_trial, click_each, tally }

with test_tabs

// The points of each length of ribbon on the stage.
fn strands(tab: BrowserTab) -> List<Text> {
  List.filled_by(tab.count(css(".ribbon")), i => {
    tab.attribute(css(".ribbons > :nth-child({i + 1})"), "points") else ""
  })
}

test "a chain's ribbon is cut where a guest steps out, and is whole again in the next trial" {
  tab = open_tab("/?act=lessons-2")
  click_each(tab, ["Mabel and Ned", "Ned and Opal", "Ivor and Opal"])
  choose_trial(tab, 2)
  expect strands(tab) == ["310,208 310,274", "250,340 190,340 70,340"]
  expect tally(tab)[0] == "1 open chain"
  choose_trial(tab, 1)
  expect strands(tab) == ["310,208 310,340 190,340 70,340"]
}

test "it stops short of a guest who steps out from the end, but not while a trial is being called" {
  tab = open_tab("/?act=lessons-2")
  tab.click("Ada and Basil")
  choose_trial(tab, 4)
  expect strands(tab) == ["130,76 190,76"]
  tab.click("Call your own trial")
  expect strands(tab) == ["70,76 190,76"]
}

test "a ring's ribbon is opened there, and keeps its color" {
  tab = open_tab("/?act=lessons-3")
  click_each(tab, ["Ada and Basil", "Ada and Gus", "Gus and Hattie", "Basil and Hattie"])
  expect strands(tab) == ["70,76 70,208 190,208 190,142", "130,76 70,76"]
  expect tab.count(css("polyline.ring")) == 2
  choose_trial(tab, 3)
  expect tab.attribute(css("polygon.ring"), "points") == "70,76 70,208 190,208 190,76"
}

test "ink and pencil are separate lengths of one ribbon, and both are cut" {
  tab = open_tab("/?act=parlor-1")
  click_each(tab, ["Gus and Hattie", "Hattie and Ned", "Suppose", "Gus and Mabel", "Mabel and Ned"])
  expect strands(tab) == ["70,208 70,340 190,340", "190,340 190,208 70,208"]
  choose_trial(tab, 5)
  expect tab.attribute(css(".ring.pencil"), "points") == "70,274 70,340 190,340"
  expect tab.attribute(css(".ring:not(.pencil)"), "points") == "190,340 190,208 130,208"
}
