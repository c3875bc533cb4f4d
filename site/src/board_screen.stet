// The control room display.
import icons { Icon }
import locale
import ../../src/board { Board }
import ./board_ranking { Queue, TopSuggestion }
import ./lamp_grid { LampGrid }
import ./layout { Layout, Shell }

view BoardScreen() at "/board" in Shell {
  live tonight = await Server.board.tonight()

  <ControlRoom tonight={@tonight}>
    <a
      class="button ghost icon wide-only"
      href="/display"
      aria-label="Hide the menu, for a wall display"
    >
      <Icon name={icons.maximize}/>
    </a>
  </ControlRoom>
}

view WallDisplay() at "/display" in Layout {
  live tonight = await Server.board.tonight()

  task live { await Server.follow_changes() }

  <ControlRoom tonight={@tonight}>
    <a class="button ghost icon" href="/board" aria-label="Show the menu">
      <Icon name={icons.minimize}/>
    </a>
  </ControlRoom>
}

view ControlRoom(tonight: Board, children: view()) {
  <title>"Board"</title>
  <main class="control-room dark">
    <header>
      <hgroup>
        <h1>"Tonight, {locale.time(tonight.time)}"</h1>
        <p>{locale.date(tonight.evening, :full)}</p>
      </hgroup>
      <dl class="figures">
        <div>
          <dt>"In the building"</dt>
          <dd>"{tonight.present}" <small>" of {tonight.enrolled}"</small></dd>
        </div>
        <div><dt>"Their open gaps"</dt><dd>"{tonight.open_gaps}"</dd></div>
        <div><dt>"Closed tonight"</dt><dd>"{tonight.closed_gaps}"</dd></div>
      </dl>
      children()
    </header>
    <div class="panels">
      <div class="ranking">
        if tonight.suggestions.first() is some(top) {
          <TopSuggestion key={top.topic_id} top={top}/>
          <Queue rest={tonight.suggestions[1..]}/>
        } else if tonight.enrolled == 0 {
          <Quiet title="There are no learners yet">
            "The coordinator adds classes under Setup, and then people under Learners."
          </Quiet>
        } else if tonight.present == 0 {
          <Quiet title="Nobody is in the building">
            "Gaps light up here as tutors log arrivals."
          </Quiet>
        } else {
          <Quiet title="Everyone here is caught up">"The side room is free."</Quiet>
        }
      </div>
      if tonight.present > 0 { <LampGrid map={tonight.map}/> }
    </div>
  </main>
}

view Quiet(title: Str, children: view()) {
  <div class="board-panel quiet">
    <Icon name={icons.moon_star}/><h2>{title}</h2><p>children()</p>
  </div>
}
