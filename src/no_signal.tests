// Screens that are left open with no signal. Each last heard from the server on March 1.
import test_tabs { BrowserTab, css }
import server/scenarios { wait }
import ./main { play }
import ./outlook { looking_ahead, set_up_board }
import ./positions { northbound }
import ./reports { put_away }

with scenarios

fn pass_days(tab: BrowserTab, days: Int) {
  put_away(tab, 24h * days)
  wait(1m)
}

test "with no signal, a spring counts until its report is stale" with test_tabs {
  set_time_limit(3m)
  play(() => {
    _ = set_up_board()
    tab = looking_ahead(northbound)
    tab.set_network(:offline)
    pass_days(tab, 5)
    expect tab.texts(css("#day-1 .verdict")) == ["Flowing", "Dry"]
    expect tab.texts(css("#day-1 .byline span"))[0] == "bo, 7 days ago (Feb 27)"
    expect tab.texts(css("#next-water dd")) == ["4.2 mi", "Willow Seep, at mile 24.2"]
    expect tab.has_text(css("#last-news"), "March 1")

    pass_days(tab, 1)
    expect tab.texts(css("#day-1 .verdict")) == ["Unknown", "Dry"]
    expect tab.texts(css(".arches b")) == ["51.3 mi"]
    expect tab.texts(css("#next-water dd")) == ["51.3 mi", "Pipe Spring, at mile 71.3"]
  })
}
