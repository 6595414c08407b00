// Typing a mile in a form.
import test_tabs { css }
import server/scenarios
import ./boards { set_up_board }
import ./main { play }

test "no form takes a mile with a letter in it" with scenarios, test_tabs {
  set_time_limit(2m)
  play(() => {
    rae = set_up_board().rae
    forms: List<(Text, List<Text>, Text)> = [
      ("/", ["North to Granite Pass"], "Look ahead"),
      ("/trail", [], "Save the trail"),
      ("/springs", ["Add a spring"], "Save"),
      ("/reports", ["Correct the mile of Trail closed, miles 36.0 to 40.5"], "Save"),
      ("/reports/new", ["Fallen tree"], "Post the report"),
      ("/reports/new", ["Closure"], "Post the report"),
    ]

    (address, clicks, button) = each(forms)
    tab = rae.open_tab(address)
    for target in clicks { tab.click(target) }
    labels = ["Your mile", "Miles a day", "Length in miles", "At mile", "From mile", "To mile"]
    fields = labels.filter(it => tab.is_visible(it))
    for field in fields { tab.type(field, "8e1") }
    tab.click(button)
    expect tab.count(css("[inputmode=decimal][aria-invalid=true]")) == fields.size
    expect fields.size > 0
  })
}
