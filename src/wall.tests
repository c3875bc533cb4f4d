// Nobody can scroll the wall display, so these measure it at 1920 by 1080.
import calls { Edit }
import test_tabs { BoundingBox, BrowserTab, css }
import server/scenarios { becomes_true, wait }
import ./board { Board, figures_on, ranking_on }
import ./course { Title }
import ./gap_map { lamps_on }
import ./helpers { Center, at_sample_center }
import ./account { signed_in }
import ./main { play }
import ./people { invited }
import ./roll { ClassName, PersonName, Room }

fn wall_of(center: Center) -> BrowserTab {
  wall = center.admin.open_tab("/display")
  wall.resize(1920, 1080)
  wait(2s)  // The first group rises into its place.
  wall
}

fn is_inside(part: BoundingBox, whole: BoundingBox) -> Bool {
  part.x >= whole.x - 1.0
    and part.y >= whole.y - 1.0
    and part.x + part.width <= whole.x + whole.width + 1.0
    and part.y + part.height <= whole.y + whole.height + 1.0
}

// Nothing is off the screen, outside its own panel, or cut from a group's topic.
fn expect_nothing_cut_off(wall: BrowserTab) {
  screen = BoundingBox { x: 0.0, y: 0.0, width: 1920.0, height: 1080.0 }
  expect wall.bounding_boxes(css("main, main *")).first_where(it => not is_inside(it, screen))
    == none
  for panel in [".session", ".top", ".queue", ".map", ".scroller"] {
    if wall.count(css(panel)) == 0 { continue }
    whole = wall.bounding_box(css(panel))
    expect wall.bounding_boxes(css("{panel} *")).first_where(it => not is_inside(it, whole)) == none
  }

  expect not wall.overflows_horizontally(css("html, .board-panel, .topic, .session h2"))
}

// Returns the number in a note such as "3 names left out", or 0 if there's no such note.
fn left_out(wall: BrowserTab, selector: Str) -> Int {
  wall.texts(css(selector)).sum(it => it.cut(' ').0.to_int() else never)
}

// Everything that the server sent is either on the screen, or counted as left out.
fn expect_whole_wall(center: Center, wall: BrowserTab) {
  tonight: Board = center.tina.send(Server.board.tonight())
  expect_nothing_cut_off(wall)
  expect figures_on(wall)
    == ["{tonight.present} of {tonight.enrolled}", "{tonight.open_gaps}", "{tonight.closed_gaps}"]

  groups = tonight.suggestions[..min(tonight.suggestions.size, 6)]
  expect ranking_on(wall) == groups.map(it => it.title)
  expect wall.texts(css(".size")) == groups.map(it => "{it.size}")
  for place, group in groups {
    panel = if place == 0 { ".top" } else { ".queue li:nth-child({place})" }
    shown = wall.texts(css("{panel} .member")).map(it => Text(it.strip_suffix(" Waiting") else it))
    expect shown == group.shares.flat_map(it => it.names).filter(it => shown.has(it))
    expect shown.size + left_out(wall, "{panel} .left-out") == group.size
  }

  if tonight.session is some(session) {
    expect wall.texts(css(".session h2")) == [session.title]
    expect wall.has_text(css(".session"), "Started by {session.starter}")
    shown = wall.texts(css(".session li:not(:has(.left-out))"))
    expect shown == session.occupants.map(it => it.name)[..shown.size]
    expect shown.size + left_out(wall, ".session .left-out") == session.occupants.size
  }

  (people, topics) = (wall.count(css(".person")), wall.count(css("tbody tr")))
  expect people == min(tonight.present, 40) and topics == min(tonight.map.titles.size, 30)
  expect people + left_out(wall, ".people-left-out") == tonight.present
  expect topics + left_out(wall, ".topics-left-out") == tonight.map.titles.size
  expect wall.count(css(".legend li")) == 5
  expect wall.bounding_boxes(css(".lamp")).all(it => it.width >= 6.0 and it.height >= 6.0)
}

fn Center.admit(edit self, class: Str, count: Int) {
  for number in 1..=count {
    name = PersonName.of("{class} Newcomer {number}") else never
    @add_learner(name, class)
    @arrive([name])
  }
}

test "the wall fits 24 people, and then 30 topics and a session" with scenarios, test_tabs {
  set_time_limit(5m)
  at_sample_center(sample => {
    var center = copy sample
    center.admit("Oak", 8)
    wall = wall_of(center)
    expect_whole_wall(center, wall)
    expect figures_on(wall) == ["24 of 29", "102", "2"]
    groups: List<Text> = [
      "Dividing",
      "Fractions",
      "Place value",
      "Multiplying",
      "Decimals",
      "Adding and subtracting",
    ]

    expect ranking_on(wall) == groups
    expect wall.texts(css(".size")) == ["12", "11", "9", "9", "9", "8"]
    expect lamps_on(wall).size == 14 and lamps_on(wall) == lamps_on(center.tina.open_tab("/board"))

    for number in 15..=30 { center.add_topic(Title.of("Topic {number}") else never, []) }
    _ = center.start_session("Dividing", ["Amina Yusuf", "Kofi Mensah"])
    expect becomes_true(5s, () => wall.texts(css(".session li")) == ["Amina Yusuf", "Kofi Mensah"])
    expect_whole_wall(center, wall)
    expect ranking_on(wall) == groups and wall.count(css("tbody tr")) == 30
  })
}

test "with 76 people the wall says what it left out, and the board leaves out nothing"
    with scenarios, test_tabs {
  set_time_limit(5m)
  at_sample_center(sample => {
    var center = copy sample
    for class in ["Ash", "Elm", "Oak"] { center.admit(class, 20) }
    wall = wall_of(center)
    expect_whole_wall(center, wall)
    expect figures_on(wall)[0] == "76 of 81" and ranking_on(wall).size == 6
    expect ranking_on(wall)[0] == "Dividing" and wall.texts(css(".size"))[0] == "64"

    board = center.tina.open_tab("/board")
    expect board.count(css(".top .member")) == 64 and board.count(css(".person")) == 76
    expect wall.screen().contains("left out") and not board.screen().contains("left out")
  })
}

test "the wall names as many as fit, and fewer once a session takes some of the room"
    with scenarios, test_tabs {
  set_time_limit(5m)
  at_sample_center(sample => {
    var center = copy sample
    newcomers: List<PersonName> = [
      "Abdi Warsame", "Jo Park", "Kasia Nowak", "Li Na", "Maria Silva", "Omar Said", "Seun Adeyemi",
      "Tom Reed",
    ]

    for name in newcomers {
      center.add_learner(name, "Oak")
      center.arrive([name])
    }

    wall = wall_of(center)
    expect wall.texts(css(".top .member"))
      == center.group("Dividing").filter(it => it is not "Seun Adeyemi" | "Tom Reed")
    expect wall.texts(css(".top .left-out")) == ["2 names left out"]
    expect wall.texts(css(".queue .names"))[0]
      == "Bilal Hussain, Grace Okafor, Abdi Warsame · 8 names left out"

    _ = center.start_session("Dividing", ["Amina Yusuf", "Kofi Mensah"])
    expect becomes_true(5s, () => wall.texts(css(".top .left-out")) == ["7 names left out"])
    expect wall.texts(css(".top .member")) == [
      "Amina Yusuf",
      "Kofi Mensah",
      "Grace Okafor Waiting",
      "Abdi Warsame Waiting",
      "Farid Rahimi Waiting",
    ]
    expect wall.texts(css(".queue li:first-child .member")) == center.group("Fractions")
      .filter(it => it is not "Rosa Delgado" | "Seun Adeyemi" | "Tom Reed")
  })
}

test "an ordinary evening's wall leaves nothing out" with scenarios, test_tabs {
  at_sample_center(center => {
    if each(false, true) { _ = center.start_session("Dividing", ["Amina Yusuf"]) }
    wall = wall_of(center)
    expect_whole_wall(center, wall)
    expect wall.count(css(".member")) == 16 and not wall.screen().contains("left out")
  })
}

// What names and titles are made of. All but the first can be as long as is allowed.
table Wording | text: Str {
  short       | ""
  ordinary    | " Maximiliana Featherstonehaugh of Montgomery and Llanfairfechan"
  capitals    | " MOHAMMED OWUSU-GOODWOOD MONTGOMERY AMOAKO WOODWARD DUNCOMBE"
  widest      | "WWWWWWWWWWWWWWWWWWWWWWWWWWWWWWWWWWWWWWWWWWWWWWWWWWWWWWWWWWWW"
  wide_words  | " mmmmmmmmmmmmmmm WWWWWWWWWW mmmmmmmmmmmmmmm WWWWWWWWWW mmmmmmm"
  cyrillic    | " Щербакова-Шишкина Жанна Мирославовна Шашмурина Юшкевич Жамшид"
  emoji       | "🙂🙂🙂🙂🙂🙂🙂🙂🙂🙂🙂🙂🙂🙂🙂🙂🙂🙂🙂🙂🙂🙂🙂🙂🙂🙂🙂🙂🙂🙂🙂🙂🙂🙂🙂🙂🙂🙂🙂🙂"
}

fn Wording.numbered(self, number: Int, length: Int) -> Text {
  var text = ""
  for letter in "No{number}{@text}".chars {
    if text.char_count() < length { text.push_char(letter) }
  }

  Text(text.trim())
}

type ClassCount = Int where 1 <= it <= 40
type Crowd = Int where 1 <= it <= 60
type CourseSize = Int where 1 <= it <= 40
type Length = Int where 5 <= it <= 60
type Seated = Int where 0 <= it <= 30

data Night {
  classes: ClassCount,
  crowd: Crowd,
  topics: CourseSize,
  seated: Seated,
  names: Wording,
  titles: Wording,
  name_length: Length = 60,
  title_length: Length = 60,
  is_forgotten: Bool = false,
}

// Each topic needs the one before. Every class has covered up to eight, and each person has missed
// most of those.
fn center_on(night: Night) -> Center {
  var center = Center { admin: signed_in("admin"), tina: invited("tina", :tutor).0 }
  for number in 0..night.topics {
    title = Title.of(night.titles.numbered(number, min(night.title_length, 40))) else never
    center.add_topic(title, center.topic.keys()[max(number - 1, 0)..])
  }

  for number in 0..night.classes {
    label = night.titles.numbered(number, min(night.title_length, 30))
    center.add_class(ClassName.of(label) else never, Room.of(label) else never, [])
  }

  (classes, topics) = (center.class.keys(), center.topic.keys())
  for number in 0..=night.crowd {
    name = PersonName.of(night.names.numbered(number, night.name_length)) else never
    center.add_learner(name, classes[number % classes.size])
  }

  // The first stays away, and so can be the only one who has had the first topic.
  everyone = center.learner.keys()
  for class in classes {
    for at, topic in topics[..min(topics.size, 8)] {
      _ = center.teach(class, topic, [everyone[at % everyone.size]])
    }
  }

  center.arrive(everyone[1..])
  if night.seated == 0 { return center }

  tina =
    copy (center.admin.send(Server.people.list()).first_where(it => it.name == "tina") else never)
  starter = PersonName.of(night.names.numbered(99, night.name_length))
  _ = center.admin.send(Server.people.rename(tina.id, Edit.of(tina.given_name, starter)))
  center.set_seats(30)
  _ = center.start_session(topics[0], everyone[1..=min(night.seated, night.crowd)])
  if night.is_forgotten {
    wait(48h)
    center.arrive(everyone[1..])
  }

  center
}

fn expect_to_fit(night: Night) {
  play(() => {
    center = center_on(night)
    expect_whole_wall(center, wall_of(center))
  })
}

test "whoever is here, the wall shows each thing or counts it as left out" (night: Night)
    with scenarios, test_tabs {
  set_time_limit(10m)
  expect_to_fit(night)
}

test "the wall fits the most lamps that it shows, with the longest names"
    with scenarios, test_tabs {
  set_time_limit(10m)
  wording = each(Wording.all)
  (classes, is_forgotten) = each<(ClassCount, Bool)>((3, false), (40, true))
  expect_to_fit(Night {
    classes,
    crowd: 40,
    topics: 30,
    seated: 30,
    names: wording,
    titles: wording,
    is_forgotten,
  })
}
