// These measure long names on a phone's screen, in a real browser.
import test_tabs { css }
import server/scenarios
import ./main { play }
import ./outlook { looking_ahead, set_up_board }
import ./positions { northbound }
import ./reports { post_report }
import ./springs { add_spring }

with scenarios

test "a spring's whole name fits under the next dependable water" with test_tabs {
  play(() => {
    (ranger, name) = (set_up_board(), "W".repeat(60))
    _ = post_report(ranger, :water(add_spring(ranger, name, 21), :flowing))
    tab = looking_ahead(northbound)
    tab.resize(390, 800)
    expect tab.texts(css("#next-water dd")) == ["1.0 mi", "{name}, at mile 21.0"]
    expect not tab.overflows_horizontally(css("html, #next-water, #next-water dd"))
  })
}
