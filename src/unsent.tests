// Reports that have been begun, and not posted yet.
import calls { Edit }
import test_tabs { BrowserTab, css }
import server/scenarios { becomes_true, wait }
import ./account { sign_in_by_form, signed_in }
import ./boards { Board, set_up_board }
import ./clocks { put_away, skip_ahead }
import ./main { play }
import ./obstacles { stretches }
import ./reports { logged, posts_of }
import ./screens { Form, begin_report, day_field, go_to, note_field, waiting, willow_seep }
import ./springs { unlist }

with scenarios

// With no signal, a link takes a while to give up on its screen.
fn tap(tab: BrowserTab, link: Str) {
  tab.click(link)
  wait(10s)
}

test "a report that couldn't be posted waits on Ahead, and opens days later with no signal"
    with test_tabs {
  set_time_limit(3m)
  play(() => {
    ann = set_up_board().ann
    (tab, has_picker) = (ann.open_tab("/"), each(true, false))
    tab.resize(390, 800)
    tab.click(if has_picker { "Post a report" } else { css(".day a", text: "Willow Seep") })
    tab.set_network(:offline)
    begin_report(tab, if has_picker { :water } else { :spring })
    tab.type(note_field, "Just mud")
    tab.click("Post the report")
    wait(40s)
    tap(tab, "Ahead")
    expect waiting(tab) == ["Not sent yet. {willow_seep}: dry"] and tab.is_visible(css("#kept"))

    put_away(tab, 48h)
    tab.click("Open {willow_seep}: dry")
    expect tab.has_text(css("dialog"), "Willow Seep") and tab.is_checked("Dry")
    if has_picker { expect tab.value("Which spring?") == willow_seep }
    expect (tab.value(note_field), tab.value(day_field)) == ("Just mud", "2027-03-01")
    tab.set_network(:ok)
    wait(15s)
    tab.click("Post the report")
    expect posts_of(ann) == ["dry 24.2 2027-03-01: Just mud"] and stretches(ann) == [51.3]
    expect tab.count(css("dialog, .unsent, #notices > *")) == 0
  })
}

test "a report waits through another, and only canceling or signing out discards one"
    with test_tabs {
  play(() => {
    tab = set_up_board().ann.open_tab("/reports/new")
    begin_report(tab, :water)
    tab.type(note_field, "Just mud")
    begin_report(tab, :tree)
    tab.click("Post the report")
    expect tab.address() == "/reports" and waiting(tab) == ["Not sent yet. {willow_seep}: dry"]
    expect tab.count(css("#notices > *")) == 0

    tab.click("Post a report")
    tab.click("Closure")
    tab.type("From mile", "50.0")
    tab.type("To mile", "55.0")
    tab.click("Ahead")
    tab.click("Open Closure, miles 50.0 to 55.0")
    expect (tab.value("From mile"), tab.value("To mile")) == ("50.0", "55.0")
    tab.click("Cancel")
    expect waiting(tab) == ["Not sent yet. {willow_seep}: dry"]

    tab.click("Sign out")
    sign_in_by_form(tab, "cy", "a-password")
    expect tab.is_visible("Where are you?") and waiting(tab) == []
    tab.visit("/reports/new")
    expect tab.value("Which spring?") == "" and not tab.is_checked("Dry")
    expect not tab.screen().contains("Just mud")
    expect posts_of(signed_in("ann")) == ["tree 30.0 2027-03-01"]
  })
}

test "a form that's only looked at leaves nothing waiting" with test_tabs {
  play(() => {
    tab = set_up_board().ann.open_tab("/reports/new")
    for target in [
      "Which spring?",
      note_field,
      "Fallen tree",
      "At mile",
      "Closure",
      "Tip",
      "Ahead",
    ] {
      tab.click(target)
      tab.press("escape")
    }

    tab.click(css(".day a", text: "Willow Seep"))
    tab.click("Ahead")
    expect waiting(tab) == []
  })
}

test "a report keeps what's half typed, and a spring that's picked from the list" with test_tabs {
  play(() => {
    ann = set_up_board().ann
    tab = ann.open_tab("/reports/new")
    tab.type("Which spring?", "Will")
    tab.click("Dry")
    tab.click("Tip")
    tab.type("At mile", "9..")
    tab.type(day_field, "")
    tab.click("Ahead")

    // A report that's under another kind's tab still has its line.
    tab.click("Post a report")
    expect tab.value("Which spring?") == "Will" and waiting(tab) == ["Not sent yet. Tip, mile 9.."]
    tab.click("Post the report")
    expect tab.is_visible("Choose one of the options.")
    tab.type("Which spring?", "Willow")
    tab.click(css("[role=option]", text: willow_seep))
    tab.click("Tip")
    expect (tab.value("At mile"), tab.value(day_field)) == ("9..", "") and waiting(tab) == []
    tab.click("Cancel")
    expect (tab.value("At mile"), tab.value(day_field)) == ("", "2027-03-01")

    tab.click("Ahead")
    tab.click("Open {willow_seep}: dry")
    tab.click("Post the report")
    expect posts_of(ann) == ["dry 24.2 2027-03-01"] and waiting(tab) == []
  })
}

test "a reload puts back what's on the screen, which is then kept, and nothing that was waiting"
    with test_tabs {
  play(() => {
    tab = set_up_board().ann.open_tab("/")
    tab.click("Cleared: Fallen tree, mile 27.0")
    tab.click("Keep for later")
    tab.click(css(".day a", text: "Willow Seep"))
    tab.click("Dry")
    tab.type(note_field, "Just mud")
    tab.reload()
    expect tab.is_checked("Dry") and tab.value(note_field) == "Just mud"
    tab.click("Ahead")
    expect waiting(tab) == ["Not sent yet. {willow_seep}: dry"]
  })
}

test "neither a reload nor a new tab brings back a report that was posted or canceled"
    with test_tabs {
  set_time_limit(2m)
  play(() => {
    ann = set_up_board().ann
    (tab, form) = (ann.open_tab("/"), each(Form.spring, Form.tip))
    begin_report(tab, form)
    address = tab.address()
    tab.type(day_field, "2027-02-27")
    tab.type(note_field, "Just mud")
    if each(false, true) {
      tab.click("Ahead")
      tab.click(line_of(form))
      tab.type(note_field, "Only mud")
    }

    tab.click(each("Post the report", "Cancel"))
    is_closed = each(false, true)
    if is_closed { tab.close() } else { tab.visit(address) }
    later = if is_closed { ann.open_tab(address) } else { tab }
    wait(5s)
    expect not later.screen().contains("Cancel") and later.count(css("#notices > *")) == 0
  })
}

test "a report outlasts its writer's session, and isn't shown to anyone else who signs in"
    with test_tabs {
  set_time_limit(2m)
  play(() => {
    tab = set_up_board().ann.open_tab("/")
    begin_report(tab, :tip)
    tab.click("Ahead")
    skip_ahead(24h * 40)
    expect becomes_true(1m, () => tab.is_visible("Your session has ended."))
    name = each("ann", "cy")
    sign_in_by_form(tab, name, "a-password")
    wait(10s)
    if name == "ann" {
      tab.click("Open Tip, mile 9")
      tab.click("Post the report")
      expect posts_of(signed_in("ann")) == ["tip 9.0 2027-03-01: Good camp"]
    } else {
      expect tab.is_visible("Where are you?") and waiting(tab) == []
      on_ahead = tab.screen()
      tab.visit("/reports/new")
      go_to(tab, :tip)
      expect tab.value(note_field) == "" and not (on_ahead + tab.screen()).contains("Good camp")
    }
  })
}

test "a waiting report follows its spring when that's changed, and is refused if it's unlisted"
    with test_tabs {
  play(() => {
    Board { rae, ann, .. } = set_up_board()
    (tab, seep, is_unlisted) =
      (ann.open_tab("/"), rae.send(Server.springs.list())[0], each(false, true))
    begin_report(tab, :water)
    tab.type(note_field, "Just mud")
    tab.click("Ahead")
    if is_unlisted {
      unlist(rae, seep.id)
    } else {
      changed = springs.Details { name: "Willow Spring", mile: 24.3 }
      _ = rae.send(Server.springs.change(seep.id, Edit.of(seep.details, changed)))
    }

    wait(10s)
    tab.click(line_of(:water))
    tab.click("Post the report")
    if is_unlisted {
      expect tab.is_visible("The rangers no longer list that spring.")
      expect tab.value(note_field) == "Just mud" and posts_of(ann) == []
    } else {
      expect posts_of(ann) == ["dry 24.3 2027-03-01: Just mud"]
      expect logged(ann)[0].spring_name == "Willow Spring" and stretches(ann) == [51.3]
    }
  })
}

// ## Any steps, in any order

type Deed = write | post | cancel
type Link = ahead | reports | account | back

// With `by_line`, a report that's waiting is opened from the top of the screen.
type Step = act(form: Form, deed: Deed, by_line: Bool) | leave(Link)
type Steps = List<Step> where it.size <= 10

fn line_of(form: Form) -> Text { css(".unsent button[aria-label^='Open {form.line}']") }

fn check_steps(steps: Steps) {
  ann = set_up_board().ann
  tab = ann.open_tab("/")
  var notes = Map<Form, Text>(), posted = List<Text>()

  // In the end she posts all that's left, from the top of Ahead.
  ending = [Step.leave(:ahead)] + Form.all.map(form => Step.act(form, :post, true))
  for i, step in steps + ending {
    wait(1s)
    match step {
      :leave(:ahead) => tab.click("Ahead")
      :leave(:reports) => tab.click("Reports")
      :leave(:account) => tab.click("Your account")
      :leave(:back) => if tab.address() != "/" { tab.back() }
      :act(form, deed, by_line) => {
        if deed != :write and not notes.has(form) { continue }
        is_opened = by_line and tab.is_visible(line_of(form))
        if is_opened { tab.click(line_of(form)) } else { go_to(tab, form) }
        expect tab.value(note_field) == (notes.get(form) else "")
        if not notes.has(form) {
          begin_report(tab, form)
          tab.type(day_field, "2027-02-27")
        }

        match deed {
          :write => {
            notes[form] = "Step {i}"
            tab.type(note_field, "Step {i}")
            if is_opened { tab.click("Keep for later") }
          }
          :post => {
            posted.push("{form.saved} 2027-02-27: {notes.swap_remove(form) else ""}")
            tab.click("Post the report")
          }
          :cancel => {
            _ = notes.swap_remove(form)
            tab.click("Cancel")
          }
        }
      }
    }

    expect tab.texts(css("#notices > *, .form-error, .field-error")) == []
    if not tab.is_visible("Post the report") { expect waiting(tab).size == notes.size }
  }

  expect posts_of(ann) == posted.reversed()
}

test "whatever a hiker does, each report that she begins is saved once as written, or canceled" (
  steps: Steps,
) with test_tabs {
  set_time_limit(3m)
  play(() => check_steps(steps))
}

test "however a hiker leaves a form, Back brings its report just as it now is" with test_tabs {
  set_time_limit(3m)
  (form, link, deed) = (each(Form.water, Form.spring), each(Link.all), each(Deed.all))
  steps = Steps.of([
    :act(form, :write, false),
    :leave(link),
    :act(form, deed, true),
    :leave(:back),
    :act(form, :write, false),
  ]) else panic("that's five")
  play(() => check_steps(steps))
}

test "posting one kind of report says nothing of another that's begun" with test_tabs {
  set_time_limit(3m)
  kinds = [Form.water, Form.tree, Form.tip]
  (waits, goes) = (each(kinds), each(kinds))
  steps = Steps.of([
    :act(waits, :write, false),
    :act(goes, :write, false),
    :act(goes, :post, false),
  ]) else panic("that's three")
  play(() => check_steps(steps))
}
