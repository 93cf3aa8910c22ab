import test_tabs { css }

import ../grid { stitches_within }
import ../helpers { around, at }
import ../loops { Loop }
import ../playing { cup, known_oyster, resuming, ring, sure_words, the_seven }
import ../saves { SavedGame }

with test_tabs

test "a full turn is shown in full, and a thumbnail shows the loop that was walked" {
  player = resuming(:hat, SavedGame { seed: 2 })
  player.walk_anyway(ring(at(0, 0), 9.0))
  expect player.headline() == "The arrow turned a full 6/6 clockwise, with the walk"
  expect player.tab.attribute(css(".gauge .arrow"), "transform") == "rotate(360)"
  player.walk(ring(at(2, 0), 1.0))
  expect player.tab.texts(css(".finding b")) == ["Nothing inside", "3 cups inside"]
  points = player.tab.attribute(css(".notebook li:first-child .inside"), "points") else ""
  expect Set.of(points.words().list().map(point => Text(point)))
    == Set.of(["1.73,-1.00", "2.60,-0.50", "2.60,0.50", "1.73,1.00", "0.87,0.50", "0.87,-0.50"])
}

test "each entry says what it taught, and once the game is over, what was inside" {
  set_time_limit(120s)
  player = known_oyster()
  player.walk(the_seven())
  player.walk(ring(at(1, 1), 1.0))
  player.walk_anyway(ring(at(4, 0), 1.0))
  player.walk(ring(at(-1, 1), 1.0))
  lessons: List<Text> = [
    "From 6 arrangements to 1",
    "From 6 arrangements to 6 Taught nothing",
    "From 912 arrangements to 6",
    "From 1,332 arrangements to 912",
  ]

  expect player.tab.texts(css(".lesson")) == lessons and player.tab.count(css(".contents")) == 0
  expect player.tab.texts(css(".finding b"))[3] == "Nothing inside, or they cancel"
  player.type_keys("s")
  expect player.headline() == sure_words
  player.pin_and_relax()
  for _ in 0..2 {
    expect player.stars() == 3 and player.tab.texts(css(".remark")) == ["6 steps taught nothing."]
    expect player.tab.texts(css(".lesson")) == lessons
    expect player.tab.texts(css(".contents")) == [
      "0 cups and 1 ruffle were inside",
      "0 cups and 0 ruffles were inside",
      "1 cup and 0 ruffles were inside",
      "1 cup and 1 ruffle were inside",
    ]
    player.tab.reload()
  }
}

type Notes = empty | all_useful | with_repeats

test "the scorecard adds up the steps that taught nothing, if there were any" {
  (one, seven) = (Loop.round(cup), around(stitches_within(1)))
  (routes, remarks): (List<Loop>, List<Text>) = match each(Notes.all) {
    :empty => ([], [])
    :all_useful => ([seven, one], [])
    :with_repeats => ([seven, seven.reversed(), one, one], ["24 steps taught nothing."])
  }

  player = resuming(:oyster, SavedGame { seed: 3, paths: routes.map(it => it.path), is_over: true })
  expect player.tab.count(css(".scorecard")) == 1 and player.tab.texts(css(".remark")) == remarks
}
