import test_tabs { BrowserTab, css }
import ../steps {
  ask_neighbors, ask_on_line, ask_the_usual_30, open_round, open_village, people_asked,
}

with test_tabs

fn lead_of(tab: BrowserTab) -> Text { tab.texts(css(".lead")).join("") }

fn rows_of(tab: BrowserTab) -> List<Text> { tab.texts(css(".rows tbody tr")) }

fn numbers_in(text: Str) -> List<Int> { text.words().list().filter_map(word => word.to_int()) }

fn already_ill(tab: BrowserTab) -> List<Int> {
  numbers_in(tab.texts(css(".already-ill")).join(" "))
}

fn has_too_few(tab: BrowserTab) -> List<Bool> {
  rows_of(tab).map(row => row.contains("Too few answers"))
}

// The percentages of the sick and the well, in a row that's counted from 1.
fn shares_in(tab: BrowserTab, row: Int) -> List<Text> {
  [".sick", ".well"].map(
    group => tab.texts(css(".rows tbody tr:nth-child({row}) {group} .share")).join("")
  )
}

test "nothing stands out at first, and someone is already ill from their earlier day" {
  tab = open_village("Two Bridges")
  expect tab.texts(css(".topic b"))
    == ["Saturday market", "Bridge feast", "Swimming race", "Council", "Wedding", "Shared water"]

  expect lead_of(tab) == "Nothing stands out yet" and has_too_few(tab) == [true; 6]
  ask_on_line(tab, "Nadia Lama", "14 Mar")
  expect already_ill(tab) == [0, 0, 1, 1, 1]
  expect tab.texts(css(".sick .said")).map(it => numbers_in(it).sum()) == [1, 1, 0, 0, 0, 1]
  expect tab.texts(css(".well .said")).all(it => it == "0 yes, 0 no, 0 can't remember")
}

test "the usual 30 point to the Bridge feast, whatever the order, the curves or a reload" {
  set_time_limit(120s)
  tab = open_village("Two Bridges")
  ask_the_usual_30(tab)
  expect lead_of(tab) == "The interviews point to Bridge feast"
  expect already_ill(tab) == [0, 0, 10, 15, 15]
  rows = rows_of(tab)

  tab.click("Swimming race, Sat 13 March")
  tab.type("Incubation from the handbook", "Norovirus")
  expect rows_of(tab) == rows
  tab.reload()
  expect rows_of(tab) == rows

  // The first 17 lines have 15 people, since two of them are repeats.
  tab.click("Start over")
  ask_neighbors(tab, 15)
  for line in reverse 0..17 { tab.click(css("#ask-{line}")) }
  expect rows_of(tab) == rows and lead_of(tab) == "The interviews point to Bridge feast"
}

test "each row adds up the interviews as they can be read, and its bars and points follow" {
  set_time_limit(120s)
  tab = open_village("Two Bridges")
  ask_the_usual_30(tab)
  var sick = List.filled(6, List<Text>()), well = List.filled(6, List<Text>())
  for person in people_asked(tab) {
    tab.type("Read again", person)
    for row, said in tab.texts(css(".answers dd")) {
      match numbers_in(person) {
        [date] => if date > [6, 7, 13, 18, 23, 0][row] { sick[row].push(said) }
        else => well[row].push(said)
      }
    }
  }

  for (group, answers) in [(".sick", sick), (".well", well)] {
    expect tab.texts(css("{group} .said")).map(numbers_in) == answers.map(
      row => ["Yes", "No", "Can't remember"].map(it => row.count(said => said == it))
    )
  }

  // G for 14, 0, 3 and 11 is 2 × (14 ln (14 / 8.5) + 3 ln (3 / 8.5) + 11 ln (11 / 5.5)), or 22.97.
  feast = ".rows tbody tr:nth-child(2)"
  expect tab.texts(css("{feast} :is(.said, .share, .points)")) == [
    "14 yes, 0 no, 1 can't remember",
    "100%",
    "3 yes, 11 no, 1 can't remember",
    "21%",
    "23 points",
  ]

  expect (tab.attribute(css("{feast} .sick i"), "style") else "").contains("width: 100%")
  expect (tab.attribute(css("{feast} .well i"), "style") else "").contains("width: 21%")
}

test "a share is rounded to the nearest percent, and a group with no yes or no has none" {
  set_time_limit(120s)
  tab = open_village("Two Bridges")
  ask_the_usual_30(tab)
  (market, council, water) = (1, 4, 6)
  expect tab.texts(css(".rows tbody tr:nth-child({market}) .said"))
    == ["4 yes, 10 no, 1 can't remember", "5 yes, 6 no, 4 can't remember"]
  expect shares_in(tab, market) == ["29%", "45%"]
  expect shares_in(tab, water) == ["40%", "43%"]
  expect shares_in(tab, council) == ["", "9%"]
}

test "the usual 30 point to the true source in the other villages" {
  set_time_limit(120s)
  (title, source) = each(
    ("Alder Ford", "Wedding"),
    ("Kiln Hill", "Naming feast"),
    ("Reed Crossing", "Cattle market"),
    ("Stony Field", "the shared water"),
  )

  tab = open_village(title)
  ask_the_usual_30(tab)
  expect lead_of(tab) == "The interviews point to {source}"
  if title == "Kiln Hill" {
    expect already_ill(tab) == [2, 15, 15, 15, 15]
    expect has_too_few(tab) == [false, true, true, true, true, false]
  }
}

test "two rows that are six points apart are both named" {
  set_time_limit(120s)
  tab = open_round(163)
  ask_the_usual_30(tab)
  expect numbers_in(tab.texts(css(".points b")).join(" ")) == [0, 0, 0, 6, 0, 12]
  expect lead_of(tab) == "Unresolved between Naming feast and the shared water"
}

test "each row can be read without scrolling sideways, and its two bars have one scale" {
  set_time_limit(120s)
  tab = open_village("Two Bridges")
  ask_the_usual_30(tab)
  for width in [360, 480, 640, 641, 768, 1024, 1280] {
    tab.resize(width, 740)
    expect ["html", ".rows", "#interview"].all(it => not tab.overflows_horizontally(css(it)))
    parts = tab.bounding_boxes(css(".rows :is(.topic, .said, .bar, .points)"))
    expect parts.size == 36
    for i, part in parts {
      expect part.width > 0.0 and part.x >= 0.0 and part.x + part.width <= F64(width)
      expect not parts[..i].any(other => other.overlaps(part))
    }

    bars = tab.bounding_boxes(css(".rows .bar"))
    expect bars.all(bar => bar.width.is_near(bars[0].width, 1.0))
  }
}
