import test_tabs { BrowserTab, css }
import server/scenarios
import ./helpers { at_center }

table symbol(meaning: Str) -> Str {
  "Missed, and needed next" => "!"
  "Missed"                  => "x"
  "Caught up tonight"       => "+"
  "Has had it"              => "o"
  "Still to come"           => "."
  "Next" or "Next lesson"   => "[next]"
  else                      => "?"
}

// Returns each row of lamps as a line of symbols.
pub fn lamps_on(tab: BrowserTab) -> List<Text> {
  List.filled_by(tab.count(css("tbody tr")), row => {
    tab.texts(css("tbody tr:nth-child({row + 1}) .cell")).map(it => Text(symbol(it))).join("")
  })
}

test "each person here has a lamp for each topic, which is lit if they missed it"
    with scenarios, test_tabs {
  at_center(center => {
    center.start_evening()
    tab = center.admin.open_tab("/board")
    expect tab.texts(css(".person")) == ["Ann", "Bo", "Di", "Ed"]
    expect tab.texts(css("tbody th")) == ["Money", "Division", "Time", "Fractions", "Percentages"]
    expect lamps_on(tab) == ["xxxo", "o!ox", "xo[next]", "[next]..", "...."]

    // Each lamp is drawn as what it's read out as, and stands under its own class's name.
    for (look, symbols) in [("urgent_gap", "!"), ("gap", "xxxxx"), ("received", "oooo")] {
      expect tab.texts(css(".cell .lamp-{look}")).map(it => Text(symbol(it))).join("") == symbols
    }

    expect tab.texts(css("[colspan='2']")) == ["Elm", "Oak", "Next", "Next"]
  })
}
