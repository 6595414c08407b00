import test_tabs { css }
import server/scenarios
import ../share/miles { Mile }
import ./account { joined }
import ./main { play }
import ./trail { set_up_trail }

test "cells are separated by commas or by tabs" {
  text = each(
    "4.5, Bear Spring, Left, then down\n \n20,Seep",
    "4.5\tBear Spring\tLeft, then down\r\n20\tSeep\t\r\n",
  )
  expect parse(text) == [
    Details { name: "Bear Spring", mile: 4.5, directions: "Left, then down" },
    Details { name: "Seep", mile: 20 },
  ]
}

test "each mistake is explained" {
  mistakes: [(Str, Str)] = [
    ("", "Paste from 1 to 1,000 springs at a time."),
    ("1,Seep\n2", "Row 2 needs a mile and then a name."),
    ("4.55,Seep", "Row 1 has to begin with a mile, such as 42.5."),
    ("-1,Seep", "Row 1 has to begin with a mile, such as 42.5."),
    ("1, ", "Row 1 needs a name of up to 60 characters."),
    ("1,204.5,Seep", "Row 1 has a comma in its mile."),
    ("1,\"Seep", "Check the quotation marks on line 1."),
  ]

  for (text, reason) in mistakes { expect parse(text) fails e and e.message == reason }
}

test "a ranger's list is saved whole or not at all, and a hiker's is refused"
    with scenarios, test_tabs {
  play(() => {
    ranger = set_up_trail()
    expect joined("ann").send(Server.springs.add_many("1,Mirage")) fails e and e.kind is :forbidden

    tab = ranger.open_tab("/springs")
    tab.click("Paste a list")
    tab.type("One spring to a row", "20, Willow Seep\n130, Bear Spring")
    tab.click("Add them all")
    expect tab.is_visible("Row 2: The trail ends at mile 120.0.")
    expect ranger.send(Server.springs.list()).is_empty()

    tab.type("One spring to a row", "20, Willow Seep\n13, Bear Spring")
    tab.click("Add them all")
    expect tab.texts(css("a.row-link")) == ["Bear Spring", "Willow Seep"]
  })
}

test "a spring at mile 1,204.5 isn't listed at mile 1" {
  expect parse("1,204.5 mi, Willow Seep") fails e and e.kind is :invalid
}

test "however a mile is written, its spring is put there or refused" (mile: Mile) {
  (whole, tenths) = (mile.units / 10, mile.units % 10)
  written = each("{mile}", "{whole.with_commas()}.{tenths}", "{whole},{tenths}")
  row = "{written}{each("", " mi")}{each(",", ", ", "\t", ";", " ")}Seep"
  found = parse(row) catch _ { return }
  expect found == [Details { name: "Seep", mile }]
}

test "a name can begin with a digit" {
  row = each("30.0, 5 Mile Seep", "30.0,5 Mile Seep", "30, 5 Mile Seep", "30\t5 Mile Seep")
  expect parse(row) == [Details { name: "5 Mile Seep", mile: 30 }]
}

test "a spreadsheet's rows can have inch marks, nicknames and empty columns" {
  expect parse("17\tPipe\tUse the 6\" pipe\t\t\n18\t\"Big\" Seep\t\t\t\n") == [
    Details { name: "Pipe", mile: 17, directions: "Use the 6\" pipe" },
    Details { name: "\"Big\" Seep", mile: 18 },
  ]
}

test "a cell from a spreadsheet comes through as it was typed" {
  words: Text = "{each("", "By the ")}{each("6\" pipe", "\"Big\" Seep", "left, then down", "ñ;é")}"
  row = "17\t{words}\t{words}{"\t".repeat(each(0..3))}{each("", "\n", "\r\n")}"
  expect parse(row).map(it => (Text(it.name), Text(it.directions))) == [(words, words)]
}

const ditto_rows = "24.3\tA\tLeft of trail\n38.1\tB\t\"\n40\tC\t\"\n41\tD\t\"\n42\tE\t\""

test "a quotation mark that isn't closed on its line refuses the list, there" {
  lists: [(Str, Int)] = [
    (ditto_rows, 2),
    ("50,F,\"Unreliable, ask Jo\n51,G,by the ford\n52,H,pipe is 6\"", 1),
    ("1,A\r\n\r\n2,B,\"Left,\r\nthen right\"", 3),
  ]

  for (text, line) in lists {
    expect parse(text) fails e and e.message == "Check the quotation marks on line {line}."
  }
}

test "an inch mark and a quoted cell can be on neighboring lines" {
  expect parse("52,H,pipe is 6\"\n62,N,\"Left, then right\"") == [
    Details { name: "H", mile: 52, directions: "pipe is 6\"" },
    Details { name: "N", mile: 62, directions: "Left, then right" },
  ]
}

test "a mile with a letter in it is refused" {
  expect parse("1e2,A") fails e and e.message == "Row 1 has to begin with a mile, such as 42.5."
}

test "a ranger who pastes ditto marks is told where, and no spring is added"
    with scenarios, test_tabs {
  play(() => {
    ranger = set_up_trail()
    tab = ranger.open_tab("/springs")
    tab.click("Paste a list")
    tab.type("One spring to a row", ditto_rows)
    tab.click("Add them all")
    expect tab.is_visible("Check the quotation marks on line 2.")
    expect ranger.send(Server.springs.list()).is_empty()
  })
}

type Piece = quote | separator | space | word

table spell(piece: Piece, separator: Str) -> Text {
  :quote     | _ => "\""
  :separator | _ => Text(separator)
  :space     | _ => " "
  :word      | _ => "ford"
}

test "whatever follows their names, a list has a spring for each line, or is refused" (
  endings: List<List<Piece>>,
) {
  (separator, line_break) = (each(",", "\t"), each("\n", "\r\n", "\r", "\n \n"))
  var lines = List<Text>()
  for i, ending in endings {
    rest = ending.map(piece => spell(piece, separator)).join("")
    lines.push("{i}{separator}Seep {i}{separator}{rest}")
  }

  // No line changes how another is read, so good lines make a good list.
  alone = lines.filter_map(line => parse(line).first() catch _ { none })
  found = parse(lines.join(line_break)) catch _ {
    expect lines.is_empty() or alone.size < lines.size
    return
  }

  expect found.map(it => it.mile.units) == List.filled_by(lines.size, i => 10 * i)
  expect found == alone
}

test "no mile is read from a cell that has anything but digits, a point, a sign or spaces" {
  odd = Char(u8(each(33..127)))
  cell = "{each("", "1", "1.5")}{odd}{each("", "0", "1", "+1", "-1")}"
  if parse("{cell}\tSeep") fails _ { return }
  expect odd is '0'..='9' | '.' | '+' | '-'
}
