// Follows "Try it" in README.md, so change the two together.
import test_tabs { BrowserTab, css, open_tab }
import server/scenarios
import ./account { join_by_form, sign_in_by_form }
import ./main { play }

fn report_flowing(tab: BrowserTab, spring: Str) {
  for target in ["Springs", spring, "Flowing", "Post the report"] { tab.click(target) }
}

test "the example in README.md goes from an empty board to the figures that it gives"
    with scenarios, test_tabs {
  play(() => {
    tab = open_tab("/")
    sign_in_by_form(tab, "admin", "a-password")
    tab.click("Set up the trail")
    tab.type("Trail name", "Juniper Crest Trail")
    tab.type("South end", "Border Monument")
    tab.type("North end", "Granite Pass")
    tab.type("Length in miles", "120")
    tab.type("Time zone", "Los Angeles")
    tab.click(css("[role=option]"))
    tab.click("Save the trail")
    tab.click("Springs")
    tab.click("Paste a list")
    tab.type("One spring to a row", "24.2, Willow Seep\n38.0, Cold Creek\n71.3, Pipe Spring")
    tab.click("Add them all")

    tab.click("Sign out")
    join_by_form(tab, "ann")
    for spring in ["Willow Seep", "Pipe Spring"] { report_flowing(tab, spring) }
    tab.click("Ahead")
    tab.type("Your mile", "20")
    tab.type("Miles a day", "12.5")
    tab.type("Days to look ahead", "3")
    tab.click("North to Granite Pass")
    tab.click("Look ahead")
    expect tab.texts(css("#longest-stretch dd"))
      == ["47.1 mi", "From Willow Seep to Pipe Spring", "3.8 days at your pace"]

    report_flowing(tab, "Cold Creek")
    tab.click("Ahead")
    expect tab.texts(css("dd.longest")) == ["33.3 mi"]
  })
}
