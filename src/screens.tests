// What scenes press, fill in and read on the page.
import test_tabs { BrowserTab, css }

pub const note_field = "Note for the next hiker"
pub const day_field = "Day that you saw it"
pub const accept_offer = "Yes, post “Still there”"

// These are for what `set_up_board` has.
pub const willow_seep = "Willow Seep, mile 24.2"
pub const cleared_tree = "Cleared: Fallen tree, mile 27.0"
pub const open_cleared_tree = "Open Fallen tree: cleared, mile 27.0"

pub fn correct_tree_at(mile: Str) -> Text { "Correct the mile of Fallen tree, mile {mile}" }

// The lines at the top of the screen for unsent reports.
pub fn waiting(tab: BrowserTab) -> List<Text> { tab.texts(css(".unsent span")) }

// All that's open or waiting, and each error or notice.
pub fn loose_ends(tab: BrowserTab) -> List<Text> {
  tab.texts(css("dialog, .unsent, #notices > *, [role=alert], .form-error"))
}

// The headlines of the trees in Reports.
pub fn tree_entries(tab: BrowserTab) -> List<Text> {
  tab.texts(css(".headline")).filter(it => it.starts_with("Fallen tree"))
}

// ## Writing a report

// `spring` is the form on a spring's page, and the rest are each a `kind` on "Post a report". The
// other columns are for what `begin_report` enters: how its line at the top begins, and how
// `posts_of` gives it.
pub table Form | kind: Str     | line: Str     | saved: Str {
  water        | "Water"       | "Willow Seep" | "dry 24.2"
  spring       | ""            | "Cold Creek"  | "dry 38.0"
  tree         | "Fallen tree" | "Fallen tree" | "tree 30.0"
  closure      | "Closure"     | "Closure"     | "closure 50.0-55.0"
  tip          | "Tip"         | "Tip"         | "tip 9.0"
}

pub fn go_to(tab: BrowserTab, form: Form) {
  if form is :spring {
    if tab.address().starts_with("/springs/") { return }
    tab.click("Ahead")
    return tab.click(css(".day a", text: "Cold Creek"))
  }

  if tab.address() != "/reports/new" {
    tab.click("Ahead")
    tab.click("Post a report")
  }

  tab.click(css("[role=tab]", text: form.kind))
}

// Goes to the form, and enters just enough to post it.
pub fn begin_report(tab: BrowserTab, form: Form, tree_mile: Str = "30") {
  go_to(tab, form)
  match form {
    :water => {
      tab.type("Which spring?", willow_seep)
      tab.press("tab")
      tab.click("Dry")
    }
    :spring => tab.click("Dry")
    :tree => tab.type("At mile", tree_mile)
    :closure => {
      tab.type("From mile", "50")
      tab.type("To mile", "55")
    }
    :tip => {
      tab.type("At mile", "9")
      tab.type(note_field, "Good camp")
    }
  }
}
