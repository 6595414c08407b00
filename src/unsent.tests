// Reports that have been begun, and not posted yet.
import test_tabs { BrowserTab, css }
import server/scenarios { TestClient, becomes_true, wait }
import ./account { sign_in_by_form }
import ./main { play }
import ./obstacles { Board, set_up_obstacles, stretches }
import ./reports { logged, put_away }
import ./springs

with scenarios

const note = "Note for the next hiker"
const day = "Day that you saw it"
const seep = "Willow Seep, mile 24.2"

fn waiting(tab: BrowserTab) -> List<Text> { tab.texts(css(".unsent span")) }

fn posts_of(writer: TestClient) -> List<Text> {
  logged(writer, :mine).map(it => "{it.span.south} {it.span.north} {it.seen_on} {it.remark}")
}

// With no signal, a link takes a while to give up on its screen.
fn tap(tab: BrowserTab, link: Str) {
  tab.click(link)
  wait(10s)
}

fn pick_seep(tab: BrowserTab) {
  tab.type("Which spring?", seep)
  tab.press("tab")
}

test "a report that couldn't be posted waits on Ahead, and opens days later with no signal"
    with test_tabs {
  set_time_limit(3m)
  play(() => {
    ann = set_up_obstacles().ann
    (tab, has_picker) = (ann.open_tab("/"), each(true, false))
    tab.click(if has_picker { "Post a report" } else { css(".day a", text: "Willow Seep") })
    tab.set_network(:offline)
    if has_picker { pick_seep(tab) }
    tab.click("Dry")
    tab.type(note, "Just mud")
    tab.click("Post the report")
    wait(40s)
    tap(tab, "Ahead")
    expect waiting(tab) == ["Not sent yet. {seep}: dry"] and tab.is_visible(css("#kept"))

    put_away(tab, 48h)
    tab.click("Open {seep}: dry")
    expect tab.has_text(css("dialog"), "Willow Seep") and tab.is_checked("Dry")
    if has_picker { expect tab.value("Which spring?") == seep }
    expect (tab.value(note), tab.value(day)) == ("Just mud", "2027-03-01")
    tab.set_network(:ok)
    wait(15s)
    tab.click("Post the report")
    expect posts_of(ann) == ["24.2 24.2 2027-03-01 Just mud"] and stretches(ann) == [51.3]
    expect tab.count(css("dialog, .unsent, #notices > *")) == 0
  })
}

test "a report waits through another, and only canceling or signing out discards one"
    with test_tabs {
  play(() => {
    ann = set_up_obstacles().ann
    tab = ann.open_tab("/reports/new")
    pick_seep(tab)
    tab.click("Dry")
    tab.type(note, "Just mud")
    tab.click("Fallen tree")
    tab.type("At mile", "30.0")
    tab.click("Post the report")
    expect tab.address() == "/reports" and waiting(tab) == ["Not sent yet. {seep}: dry"]

    tab.click("Post a report")
    tab.click("Closure")
    tab.type("From mile", "50.0")
    tab.type("To mile", "55.0")
    tab.click("Ahead")
    tab.click("Open Closure, miles 50.0 to 55.0")
    expect (tab.value("From mile"), tab.value("To mile")) == ("50.0", "55.0")
    tab.click("Cancel")
    expect waiting(tab) == ["Not sent yet. {seep}: dry"]

    tab.click("Sign out")
    sign_in_by_form(tab, "cy", "a-password")
    expect tab.is_visible("Where are you?") and waiting(tab) == []
    tab.visit("/reports/new")
    expect tab.value("Which spring?") == "" and not tab.is_checked("Dry")
    expect not tab.screen().contains("Just mud") and posts_of(ann) == ["30.0 30.0 2027-03-01 "]
  })
}

test "a form that's only looked at leaves nothing waiting" with test_tabs {
  play(() => {
    tab = set_up_obstacles().ann.open_tab("/reports/new")
    for target in ["Which spring?", note, "Fallen tree", "At mile", "Closure", "Tip", "Ahead"] {
      tab.click(target)
      tab.press("escape")
    }

    tab.click(css(".day a", text: "Willow Seep"))
    tab.click("Ahead")
    expect waiting(tab) == []
  })
}
