// What a player can see, on screens of each size.
import test_tabs { BoundingBox, BrowserTab, css, open_blank_tab, wait }
import ./helpers { cake, empty, fullest, open_storm, report, save_key, spot, visit, yogurt }

with test_tabs

// Each is the least width of one of the layouts that style.css lists.
const breakpoints = [375, 480, 600, 769, 900, 1200, 1232]

// Common phones, and both sides of each breakpoint.
const widths: List<Int> = [320, 344, 360, 390, 430] + breakpoints.flat_map(it => [it - 1, it])

// Small phones, two on their sides, a laptop's browser, and that again at twice the size.
const short_screens = [(320, 568), (375, 553), (844, 390), (932, 430), (1280, 560), (640, 280)]

const all_screens: List<(Int, Int)> = widths.map(width => (width, 740)) + short_screens

// A touch screen has larger buttons than a narrow window does.
fn visit_on_touch_screen(query: Str, width: Int, height: Int) -> BrowserTab {
  tab = open_blank_tab()
  tab.add_touch_screen()
  tab.resize(width, height)
  visit(tab, query)
  tab
}

fn open_on_touch_screen(number: Int, width: Int, height: Int) -> BrowserTab {
  visit_on_touch_screen("storm={number}", width, height)
}

// The wait also keeps two taps from counting as a double tap, whose second half is dropped.
fn tap_and_wait(tab: BrowserTab, label: Str) {
  tab.tap(label)
  wait(1s)
}

// Gives the tab each size in turn, and lists the faults that `look` finds there.
fn faults_at(tab: BrowserTab, sizes: [(Int, Int)], look: fn(Int, Int) -> List<Text>) -> List<Text> {
  var faults = List<Text>()
  for (width, height) in sizes {
    tab.resize(width, height)
    for fault in look(width, height) { faults.push("{fault} at {width} by {height}") }
  }

  faults
}

fn those_that_apply(faults: [(Bool, Text)]) -> List<Text> {
  faults.filter(fault => fault.0).map(fault => fault.1)
}

// Those of these parts of the page that are there, and are cut off at the side.
fn too_wide(tab: BrowserTab, parts: [Text]) -> List<Text> {
  parts.filter(part => tab.count(css(part)) > 0 and tab.overflows_horizontally(css(part)))
}

// Scrolling is by whole pixels, so an edge can be out by part of one.
fn is_on_screen(box: BoundingBox, height: Int) -> Bool {
  box.y >= -1.0 and box.y + box.height <= F64(height) + 1.0
}

fn is_within(box: BoundingBox, outer: BoundingBox) -> Bool {
  outer.x <= box.x
    and box.x + box.width <= outer.x + outer.width
    and outer.y <= box.y
    and box.y + box.height <= outer.y + outer.height
}

fn bar_of(tab: BrowserTab) -> BoundingBox { tab.bounding_box(css(".controls")) }

fn spills_from_bar(tab: BrowserTab) -> Bool {
  not tab.bounding_boxes(css(".report > *, .buttons > *")).all(it => is_within(it, bar_of(tab)))
}

fn right_edge(tab: BrowserTab, target: Str) -> F64 {
  box = tab.bounding_box(target)
  box.x + box.width
}

test "the way back from an endless storm isn't cut off on a phone" {
  tab = open_on_touch_screen(10, each(360, 430), 740)
  for label in ["Step away", "Skip ahead"] { tap_and_wait(tab, label) }
  expect right_edge(tab, "Back to your desk") <= right_edge(tab, css(".stage"))
}

table Scene | shows: Str {
  opening   | "are typing"
  forecast  | "Tap again to do it."
  hint      | "That leads to silence"
  away      | "You're away from your desk."
  endless   | "this storm is endless"
  won       | "Total silence"
  inbox     | "best 12, par 1"
  help      | "Make one move."
}

// These are played on storm 10, which is the widest.
fn set_scene(tab: BrowserTab, scene: Scene) {
  labels: List<Text> = match scene {
    :opening => []
    :forecast => ["Write to legal"]
    :hint => ["Hint"]
    :away => ["Step away"]
    :endless => ["Step away", "Skip ahead"]
    :won => {
      ["Write to sales", "Write to sales", "Remove Raj from payroll", "Remove Raj from payroll"]
        + ["Step away", "Skip ahead"]
    }
    :inbox => ["Inbox"]
    :help => ["How to play"]
  }

  // The last of these is today's storm.
  wins = List.filled_by(11, at => "[{at + 1},12]").join(",") + ",[20270301,12]"
  tab.store(:local, save_key, `{"best":[` + wins + "]}")
  for label in labels { tap_and_wait(tab, label) }
  expect tab.has_text(css("body"), scene.shows)
}

test "nothing is cut off at the side, in any scene or at any width" {
  set_time_limit(3m)
  tab = open_on_touch_screen(10, 390, 740)
  set_scene(tab, each(Scene.all))
  parts: List<Text> = [
    "html", ".stage", ".buttons", ".buttons > *", "aside", "dl", ".messages", "dialog",
  ]
  expect faults_at(tab, all_screens, (_, _) => too_wide(tab, parts)) == []
}

// Spaces are left out, since a gap in one layout is a margin in another.
fn all_words(tab: BrowserTab) -> Text { tab.texts(css("main, dialog")).join("").replace(" ", "") }

// Only the top bar drops words to save room, and its buttons keep their icons.
test "a narrow screen says all that a wide one does" {
  set_time_limit(3m)
  tab = open_on_touch_screen(10, 1280, 740)
  set_scene(tab, each(Scene.all))
  wide = all_words(tab)
  tab.resize(320, 740)
  expect all_words(tab) == wide
}

test "on a short phone, the first tap's forecast can be read without scrolling" {
  tab = open_on_touch_screen(1, 375, 553)
  tap_and_wait(tab, "Write to kitchen")
  words = tab.bounding_box(css(".report p"))
  expect words.y + words.height <= 553.0
}

test "each move can be seen together with its forecast, however short the screen" {
  set_time_limit(3m)
  (width, height) = each(short_screens)
  query = each("storm=12", "office={fullest}&names=Mohammed")
  tab = visit_on_touch_screen(query, width, height)
  expect is_on_screen(bar_of(tab), height)

  // The keyboard visits every move, and the browser scrolls to each.
  tab.focus("Inbox")
  for _ in 0..tab.count(css(".move")) {
    tab.press("tab")
    (move, bar) = (tab.bounding_box(css(".move:focus")), bar_of(tab))
    expect is_on_screen(move, height) and is_on_screen(bar, height) and not move.overlaps(bar)
  }
}

test "a verdict doesn't scroll the office away, however short the screen" {
  set_time_limit(3m)
  (width, height) = each(short_screens)
  tab = open_on_touch_screen(1, width, height)
  tab.focus("Write to kitchen")
  before = tab.bounding_box(css(".board"))
  tab.press(each("enter", "s"))
  wait(3s)
  expect tab.count(css(".stamp")) == 1 and is_on_screen(bar_of(tab), height)
  expect tab.bounding_box(css(".board")) == before
}

test "a phone on its side has room for the whole office, beside the controls" {
  tab = open_on_touch_screen(12, 844, 390)
  office = tab.bounding_box(css(".board"))
  expect 250.0 < office.height < 390.0 and not office.overlaps(bar_of(tab))
}

fn people_and_lists(tab: BrowserTab) -> List<BoundingBox> {
  tab.bounding_boxes(css(".person, .hub"))
}

test "the Endless stamp can be seen, and covers nobody in the largest office" {
  set_time_limit(2m)
  (width, height) = each((375, 667), (320, 568), (844, 390), (1280, 800))
  tab = open_on_touch_screen(12, width, height)
  for label in ["Step away", "Skip ahead"] { tap_and_wait(tab, label) }
  expect tab.is_visible("Round 5 is exactly the same as round 3.")
  stamp = tab.bounding_box(css(".stamp", text: "Endless"))
  expect is_on_screen(stamp, height) and people_and_lists(tab).size == 13 + 6
  expect people_and_lists(tab).count(it => it.overlaps(stamp)) == 0
}

// This one reaches every edge of the honeycomb.
const widest_office = "office=Amaxxx-xxxxxx-xxxxxx-xxxAma-xxxxox"

// Generated storms reuse the story's floors, so these are all the shapes that a numbered storm can
// have. The last two are the largest and the smallest that can be built.
test "the Endless stamp shows, and hides and moves nothing, in any office and at any size" {
  set_time_limit(5m)
  queries = List.filled_by(12, at => "storm={at + 1}")
    + [widest_office, "office=Amxxxx-axxxxx-xxxxxx-xxxxxx-xxxxxx"]
  tab = visit_on_touch_screen(each(queries), 390, 740)
  sizes = all_screens + [(320, 280), (1920, 1080)]
  var boards = Map<(Int, Int), BoundingBox>()
  for size in sizes {
    tab.resize(size.0, size.1)
    boards[size] = tab.bounding_box(css(".board"))
  }

  for label in ["Step away", "Skip ahead"] { tap_and_wait(tab, label) }
  faults = faults_at(tab, sizes, (width, height) => {
    stamp = tab.bounding_box(css(".stamp", text: "Endless"))

    // Whoever has scrolled under the bar is out of sight already, with or without a stamp there.
    office = if is_within(stamp, bar_of(tab)) { [] } else { people_and_lists(tab) }
    words = tab.bounding_boxes(css(".advice, .report > *, .buttons > *"))
    those_that_apply([
      ((office + words).any(it => it.overlaps(stamp)), "hides something"),
      (not is_on_screen(stamp, height), "is out of sight"),
      (boards.get((width, height)) != tab.bounding_box(css(".board")), "moves the office"),
    ])
  })

  expect faults == []
}

test "nothing of the editor, a custom storm or a damaged link is cut off, at any size" {
  set_time_limit(3m)
  scenes: List<(Text, List<Text>)> = [
    ("build=omomOx-OoxaxA-xmamxx-axaAxx-omamox", ["Answers anything", spot(5, 6)]),
    ("build=AmaAma-xxxxxx-AmaAma-xxxxxx-Amaxxx", ["Has just written", spot(2, 1)]),
    (widest_office, ["Copy link"]),
    (widest_office, ["Remove Pam from kitchen", "Hint", "Step away", "Skip ahead"]),
    (
      "office=Amxxxx-axxxxx-xxxxxx-xxxxxx-xxxxxx",
      ["Hint", "Remove Pam from kitchen", "Remove Pam from kitchen"],
    ),
    ("office=mug", []),
  ]
  (query, labels) = each(scenes)
  tab = visit_on_touch_screen("{query}&subject={"W".repeat(60)}", 390, 740)
  for label in labels { tap_and_wait(tab, label) }
  parts: List<Text> = [
    "html", "main", ".stage", ".tools", ".tools > *", ".buttons > *", "aside", "h2",
  ]
  has_bar = tab.count(css(".controls")) > 0
  faults = faults_at(tab, all_screens, (_, _) => {
    too_wide(tab, parts) + those_that_apply([(has_bar and spills_from_bar(tab), "the bar")])
  })

  expect faults == []
}

test "an office can be built and played by touch, on the narrowest phone" {
  set_time_limit(2m)
  tab = open_on_touch_screen(1, 320, 568)
  for label in ["Inbox", "Build a storm"] { tap_and_wait(tab, label) }
  expect tab.bounding_boxes(css(".spot, .tools > *"))
    .all(it => it.width >= 40.0 and it.height >= 40.0)

  // The rows stay rows, and the second is set half a spot to the right.
  [first, next, below] = [spot(1, 1), spot(1, 2), spot(2, 1)].map(it => tab.bounding_box(it))
    else panic("a spot is missing")
  expect first.y == next.y and (below.x - (first.x + next.x) / 2.0).abs() < 1.0

  for label in [
    spot(5, 6), "Answers anything", spot(4, 6), spot(5, 5), "Has just written", spot(5, 5),
  ] {
    tap_and_wait(tab, label)
  }

  expect report(tab)[0] == "Par 1"
  tap_and_wait(tab, "Play")
  expect tab.address() == "/?office=xxxxxx-xxxxxx-xxxxxx-xxxxxa-xxxxAm"
}

test "each spot can be seen together with what the editor says, however short the screen" {
  set_time_limit(3m)
  (width, height) = each(short_screens)
  tab = visit_on_touch_screen("build={empty}", width, height)
  tab.focus("Inbox")
  for key in "tab down down down down right up up up up".words() {
    tab.press(key)
    (focused, bar) = (tab.bounding_box(css(".spot:focus")), bar_of(tab))
    expect is_on_screen(focused, height) and is_on_screen(bar, height) and not focused.overlaps(bar)
  }
}

const awkward_names = [
  "Mohammed", "Zoë", "<b>Al", "WWWWWWWW", "@@@@@@@@", "I", "🦓🦓🦓🦓🦓🦓🦓🦓", "iiiiiiii",
  "ЖЖЖЖЖЖЖЖ", "שרה", "﷽﷽﷽﷽﷽﷽﷽﷽", "A      B", "W", "Trish",
]

test "each name shows whole on its tag, which covers no other tag, list or scissors" {
  set_time_limit(3m)
  (marks, headcount) = each((cake, 6), (fullest, 14))
  given = awkward_names[..headcount]
  query = "{each("office", "build")}={marks}&names={given.join("-").percent_encode()}"
  tab = visit_on_touch_screen(query, 320, 568)
  expect tab.count(css(".name")) == headcount and tab.count(css("aside")) == 1
  faults = faults_at(tab, [(320, 568), (844, 390), (1280, 800)], (_, _) => {
    (tags, tabs) = (tab.bounding_boxes(css(".tag")), tab.bounding_boxes(css(".habit-tab")))
    others = tags + tab.bounding_boxes(css(".hub text, .scissors svg, .unread"))
    var found = too_wide(tab, ["html", "aside"])
    for person, name in tab.bounding_boxes(css(".name")) {
      (tag, who) = (tags[person], given[person])
      found += those_that_apply([
        (name.x < tag.x or name.x + name.width > tabs[person].x, "{who} spills"),
        (not is_within(tag, tab.bounding_box(css(".floor"))), "{who} is cut off"),
        (others.count(it => it.overlaps(tag)) > 1, "{who} covers something"),
      ])
    }

    found
  })

  expect faults == []
}

test "a hint or a forecast that has a wide name fits the bar, at any size" {
  set_time_limit(3m)
  name = each("Mohammed", "W".repeat(8), "🦓".repeat(8))
  query = "office={yogurt}&names=---{name.percent_encode()}"
  tab = visit_on_touch_screen(query, 390, 740)
  for label in each(["Remove {name} from kitchen"], ["Write to sales", "Write to sales", "Hint"]) {
    tap_and_wait(tab, label)
  }

  expect report(tab)[0].starts_with("Remove {name} from kitchen")
  faults = faults_at(tab, all_screens, (_, _) => {
    too_wide(tab, [".controls"]) + those_that_apply([(spills_from_bar(tab), "the bar")])
  })

  expect faults == []
}

test "the widest office and the buttons fit on a phone" {
  tab = open_storm(10)
  tab.resize(360, 740)
  tab.click("Step away")
  tab.click("Skip ahead")
  expect not tab.overflows_horizontally(css("html"))
  button = tab.bounding_box("Back to your desk")
  expect button.x + button.width < 360.0 and button.y + button.height < 740.0
}

test "the bar, the thread and the office each change their layout at just one width" {
  tab = open_storm(10)
  for (width, bar_height) in [(1232, 96.0), (1231, 140.0)] {
    tab.resize(width, 740)
    expect bar_of(tab).height == bar_height
  }

  for (width, is_beside) in [(900, true), (899, false)] {
    tab.resize(width, 740)
    (stage, thread) = (tab.bounding_box(css(".stage")), tab.bounding_box(css("aside")))
    expect (thread.x >= stage.x + stage.width) == is_beside
    expect (thread.y >= stage.y + stage.height) == not is_beside
  }

  for (width, view_box) in [(600, "-503 -372 1006 744"), (599, "-372 -503 744 1006")] {
    tab.resize(width, 740)
    expect tab.attribute(css(".board"), "viewBox") == view_box
  }
}
