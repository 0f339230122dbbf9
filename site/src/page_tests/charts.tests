// The two charts over time.
import shading { vec2 }
import test_tabs { css, wait }
import ../life/opening
import ../page/chart
import ../rules/strains { Strain }
import ./helpers/looking { color_at, is_flesh, open_dish }
import ./helpers/student { fate_rows, harvest, open_page, start }

with test_tabs

test "the charts' percent scales are level with what they measure" {
  set_time_limit(8m)
  tab = open_page()
  expect tab.texts(css(".chart .scale text"))[..5] == ["0%", "25%", "50%", "75%", "100%"]
  lines = tab.bounding_boxes(css(".chart .scale line")).map(box => box.y + box.height / 2.0)
  (all, too_few) =
    (tab.bounding_box(css("polygon.strain-generous")), tab.bounding_box(css(".too-few")))
  expect (lines[0] - (all.y + all.height)).abs() < 0.1 and (lines[4] - all.y).abs() < 0.1
  expect (lines[6] - too_few.y).abs() < 0.1
}

test "if too few will serve, the stalks of a new dish buckle, and the chart says so" {
  set_time_limit(8m)
  tab = open_dish()
  expect tab.texts(css(".outcomes li")) == ["2 stood", "0 buckled, under 25%", "Last 1 min"]

  tab.set_gpu_drawing(false)
  for strain in Strain.all { tab.type("{strain.label} willingness", "10") }
  tab.click("New dish")
  looking.skip(tab, 3)
  expect tab.texts(css(".percent")) == ["10%", "10%", "10%"]
  expect tab.texts(css(".outcomes li")) == ["0 stood", "2 buckled, under 25%", "Last 1 min"]
  expect tab.count(css("g.buckled")) == 2

  for body in opening.new(2, willingness: strains.by_strain(_ => 10)).stalks {
    head = body.stem().point(1)
    expect head.y >= body.foot.y and is_flesh(color_at(tab, head + vec2(0, 1.5)))
  }
}

test "a generation that's too short for its number on the charts still has its line" {
  set_time_limit(8m)
  tab = open_page()
  harvest(tab)
  expect tab.texts(css(".beginning text")) == ["2", "2"] and tab.count(css(".beginning")) == 4
}

test "after a harvest among slugs, the table's title is true, and the chart has the new shares" {
  set_time_limit(20m)
  tab = open_page(frames_a_second: 20)
  start(tab, ["100", "100", "100"], "5")
  wait(64_700ms)
  tab.click("Pause")
  harvest(tab)
  expect fate_rows(tab).map(row => row.joined) == [3355, 3046, 3403]
  expect tab.texts(css(".shares li")) == ["Generous 19%", "Fair 32%", "Cheat 49%"]

  // Each band is stacked on those below it, and its last point is its foot.
  line = tab.attribute(css("section:has(.shares) .beginning:nth-of-type(2) line"), "x1") else ""
  for (strain, stacked) in [("generous", 100.0), ("fair", 81.0), ("cheat", 49.0)] {
    outline = tab.attribute(css("polygon.strain-{strain}"), "points") else ""
    points = student.points_in(outline)
    right = points[..points.size - 1].filter(((x, _)) => x > (line.to_float() else 0))
    expect not right.is_empty()
    expect right.all(((_, y)) => ((1.0 - y / chart.height) * 100.0 - stacked).abs() < 1)
  }

  expect tab.texts(css(".fates h2")) == ["Fates of the cells that joined"]
}
