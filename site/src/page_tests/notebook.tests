// The notebook's life cycle, its shares of the living, and its table of fates.
import test_tabs { css, wait }
import ../life/census { Census }
import ../life/opening
import ../rules/strains { Strain }
import ./helpers/looking { open_dish }
import ./helpers/student { open_page }

with test_tabs

test "the notebook names the stage of life, and gives each strain's fates" {
  set_time_limit(8m)
  (tab, world) = (open_dish(), opening.new(1))
  expect tab.texts(css(".cycle [aria-current=true]")) == ["Pulse"]
  shares = Strain.all.map(strain => (Census(world).share_of(strain) * 100.0).to_fixed(0))
  expect tab.texts(css(".shares li"))
    == ["Generous {shares[0]}%", "Fair {shares[1]}%", "Cheat {shares[2]}%"]

  // The cheats' band is as tall a part of the chart as their share.
  (band, chart) = (
    tab.bounding_box(css("polygon.strain-cheat")),
    tab.bounding_box(css("polygon.strain-generous")),
  )
  expect (band.height / chart.height - Census(world).share_of(:cheat)).abs() < 0.01

  var expected = List<Text>()
  for strain in Strain.all {
    stalk = world.stalks.sum(body => body.outcome.stalk.count(cell => cell.strain == strain))
    spores = world.stalks.sum(body => body.outcome.spores.count(cell => cell.strain == strain))
    expected.append(["{strain.label}", "{stalk + spores}", "{stalk}", "{spores}", "(0)", "0"])
  }

  expect tab.texts(css(".fates tbody td")) == expected
}

test "the first dish opens with two stalks that stood, so nothing has rotted" {
  set_time_limit(8m)
  expect open_dish().texts(css(".fates tr")) == [
    "Strain Joined = Stalk + Spores (of which Rotted) + Trail",
    "Generous 224 138 86 (0) 0",
    "Fair 412 182 230 (0) 0",
    "Cheat 213 4 209 (0) 0",
  ]
}

test "if none will serve, every spore is counted as rotted, in a table that fits a phone" {
  set_time_limit(8m)
  tab = open_dish()
  tab.set_gpu_drawing(false)
  tab.resize(360, 740)
  for strain in Strain.all { tab.type("{strain.label} willingness", "0") }
  tab.click("New dish")
  wait(200ms)

  for row in 1..=3 {
    [_, _, stalk, spores, rotted, _] =
      tab.texts(css(".fates tbody tr:nth-child({row}) td")) else panic("a row has six cells")
    expect stalk == "0" and spores != "0" and rotted == "({spores})"
  }

  expect not tab.overflows_horizontally(css("html, .notebook, .notebook div"))
}

test "at 1280 by 720, the Cheat row of the table of fates and every button show whole" {
  set_time_limit(8m)
  tab = open_page()
  boxes = tab.bounding_boxes(css(".fates tbody tr, .toolbar button"))
  expect boxes.size == 3 + 13 and boxes.all(box => box.y + box.height <= 720)
}
