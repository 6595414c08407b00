// These measure the drawing in a real browser.
import test_tabs { BrowserTab, css }
import server/scenarios
import ../share/miles { Miles }
import ../share/walks { Walk }
import ./boards { looking_ahead, set_up_busy_trail, set_up_open_trail }
import ./main { play }
import ./positions { northbound }
import ./reports { post_report }
import ./springs { add_spring }
import ./trail { change_trail, juniper_crest, set_up_trail }

with scenarios

// The left and right edges of each match, in whole percents of the drawn trail.
fn edges(tab: BrowserTab, selector: Str) -> List<(Int, Int)> {
  tab.bounding_boxes(css(selector))
    .map(box => (percent(tab, box.x), percent(tab, box.x + box.width)))
}

fn middles(tab: BrowserTab, selector: Str) -> List<Int> {
  tab.bounding_boxes(css(selector)).map(box => percent(tab, box.x + box.width / 2.0))
}

fn percent(tab: BrowserTab, x: F64) -> Int {
  ground = tab.bounding_box(css(".ground"))
  (100.0 * (x - ground.x) / ground.width).round().to_int() else panic("the trail has no width")
}

test "going north, everything is drawn to scale between miles 20 and 71.3" with test_tabs {
  play(() => {
    _ = post_report(set_up_open_trail(), :closure(Span.between(38.1, 40.5)))
    tab = looking_ahead(northbound)
    expect tab.texts(css(".arches b")) == ["4.2 mi", "13.8 mi", "33.3 mi"]
    expect edges(tab, ".arches .arch") == [(0, 8), (8, 35), (35, 100)]
    expect edges(tab, ".arches .longest") == [(35, 100)]
    expect edges(tab, ".days > span") == [(0, 24), (24, 49), (49, 73)]
    expect edges(tab, ".ground .closed") == [(35, 40)]
    expect middles(tab, ".ground .is-flowing") == [8, 35, 100]
    expect middles(tab, ".ground .is-dry") == [24]
    expect middles(tab, ".ground .is-unknown") == [62, 73]
  })
}

test "going south from mile 44, a long stretch runs off the edge at mile 28" with test_tabs {
  play(() => {
    _ = post_report(set_up_open_trail(), :closure(Span.between(38.1, 40.5)))
    tab = looking_ahead(Walk { mile: 44, direction: :southbound, pace: 8, days: 1 })
    expect tab.texts(css(".arches b")) == ["6.0 mi", "13.8 mi →"]
    expect middles(tab, ".arches .arch") == [19, 69]
    expect edges(tab, ".ground .closed") == [(22, 37)]
    expect middles(tab, ".ground .is-dry") == [72]
    expect tab.texts(css(".ends span")) == ["mile 28.0", "mile 44.0"]
    expect edges(tab, ".ends span")[1].0 == 0
  })
}

test "the springs screen draws the whole trail" with test_tabs {
  play(() => {
    tab = set_up_open_trail().open_tab("/springs")
    expect tab.texts(css(".arches b")) == ["8.4 mi", "15.8 mi", "13.8 mi", "33.3 mi", "48.7 mi"]
    expect edges(tab, ".arches .longest") == [(59, 100)]
    expect tab.texts(css(".mileposts span")) == ["25", "50", "75", "100"]
    expect middles(tab, ".mileposts span")[..2] == [21, 42]
    expect tab.has_text(css("#longest-stretch"), "48.7 mi, from Pipe Spring to Granite Pass.")
  })
}

test "a drawing that's too wide for the screen can be scrolled to its longest stretch"
    with test_tabs {
  play(() => {
    ranger = set_up_open_trail()
    ranger.send(Server.springs.add_many(List.filled_by(60, mile => "{mile},Seep").join("\n")))
    tab = ranger.open_tab("/springs")
    tab.resize(390, 800)
    expect tab.bounding_box(css("#longest-arch")).x > 390.0
    tab.click("Show me")
    expect tab.bounding_box(css("#longest-arch")).x < 200.0
  })
}

test "no mile's label covers another, on a short trail or a long one" with test_tabs {
  play(() => {
    ranger = set_up_trail()
    change_trail(ranger, trail.Details { ..juniper_crest, length: each(10, 2650) })
    _ = add_spring(ranger, "Willow Seep", 5)
    labels = ranger.open_tab("/springs").bounding_boxes(css(".mileposts span, .ends span"))
    expect labels.size >= 2 and labels.all(label => labels.count(it => it.overlaps(label)) == 1)
  })
}

test "a closed spring's marker looks like its pin, and not like dependable water" with test_tabs {
  play(() => {
    _ = set_up_busy_trail()
    tab = looking_ahead(northbound)
    expect tab.count(css("#day-1 .marker.is-flowing")) == 1
    expect tab.count(css("#day-2 .marker.is-flowing")) == 0
    expect tab.count(css("#day-2 .marker.is-shut, .ground .is-shut")) == 2
  })
}

test "the drawing names the springs at the ends of the longest stretch, each under its pin"
    with test_tabs {
  play(() => {
    _ = set_up_busy_trail()
    tab = looking_ahead(northbound)
    tab.resize(390, 800)
    expect tab.texts(css(".names span")) == ["Willow Seep", "Pipe Spring"]
    expect edges(tab, ".names span")[0].0 == 8 and edges(tab, ".names span")[1].1 == 100

    tab.visit("/springs")
    expect tab.texts(css(".names span")) == ["Pipe Spring"] and edges(tab, ".names span")[0].1 == 59
  })
}

test "going south, the drawing names the longest stretch's springs, and points to one that's past its edge"
    with test_tabs {
  play(() => {
    _ = set_up_busy_trail()
    tab = looking_ahead(Walk { mile: 75, direction: :southbound, pace: 10, days: 1 })
    expect tab.texts(css(".names span")) == ["Pipe Spring", "Willow Seep →"]
  })
}

test "springs' names keep apart and in the drawing, however long they are and wherever they fall"
    with test_tabs {
  set_time_limit(2m)
  play(() => {
    // There's water every 10 miles, but for one gap.
    (ranger, missing) = (set_up_trail(), each(1, 6, 11))
    for n in 0..=12 {
      if n == missing { continue }
      spring = add_spring(ranger, "W".repeat(60), Miles(10 * n))
      _ = post_report(ranger, :water(spring, :flowing))
    }

    tab = looking_ahead(Walk { mile: 0, direction: :northbound, pace: 30, days: 4 })
    tab.resize(390, 800)
    names = tab.bounding_boxes(css(".names span"))
    expect names.size == 2 and not names[0].overlaps(names[1])
    expect edges(tab, ".names span").all(((left, right)) => left >= 0 and right <= 100)
    expect not tab.overflows_horizontally(css(".scroller, .names span"))
  })
}
