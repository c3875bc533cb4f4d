// The control room display.
import icons { Icon }
import locale
import ../../src/board { Board }
import ../../src/occupancy { OpenSession }
import ./board_ranking { Queue, TopSuggestion }
import ./lamp_grid { LampGrid }
import ./layout { Layout, Shell }
import ./session_panel { StartedBy, state_of }

view BoardScreen() at "/board" in Shell {
  live tonight = await Server.board.tonight()

  <ControlRoom tonight={@tonight} may_take={true}>
    <a
      class="button ghost icon wide-only"
      href="/display"
      aria-label="Hide the menu, for a wall display"
    >
      <Icon name={icons.maximize}/>
    </a>
  </ControlRoom>
}

view WallDisplay() at "/display" in Layout {
  live tonight = await Server.board.tonight()

  task live { await Server.follow_changes() }

  <ControlRoom tonight={@tonight} may_take={false}>
    <a class="button ghost icon" href="/board" aria-label="Show the menu">
      <Icon name={icons.minimize}/>
    </a>
  </ControlRoom>
}

view ControlRoom(tonight: Board, may_take: Bool, children: view()) {
  <title>"Board"</title>
  <main class="control-room dark">
    <header>
      <hgroup>
        <h1>"Tonight, {locale.time(tonight.time)}"</h1>
        <p>{locale.date(tonight.evening, :full)}</p>
      </hgroup>
      <dl class="figures">
        <div>
          <dt>"In the building"</dt>
          <dd>"{tonight.present}" <small>" of {tonight.enrolled}"</small></dd>
        </div>
        <div><dt>"Their open gaps"</dt><dd>"{tonight.open_gaps}"</dd></div>
        <div><dt>"Closed tonight"</dt><dd>"{tonight.closed_gaps}"</dd></div>
      </dl>
      children()
    </header>
    if tonight.session is some(session) { <SessionStrip session={session}/> }
    <div class="panels">
      <div class="ranking">
        if tonight.suggestions.first() is some(top) {
          <TopSuggestion
            key={top.topic_id}
            top={top}
            session={tonight.session}
            may_take={may_take}
          />
          <Queue rest={tonight.suggestions[1..]} session={tonight.session} may_take={may_take}/>
        } else if tonight.enrolled == 0 {
          <Quiet title="There are no learners yet">
            "The coordinator adds classes under Setup, and then people under Learners."
          </Quiet>
        } else if tonight.present == 0 {
          <Quiet title="Nobody is in the building">
            "Gaps light up here as tutors log arrivals."
          </Quiet>
        } else {
          <Quiet title="Everyone here is caught up">
            if tonight.session is none { "The side room is free." }
          </Quiet>
        }
      </div>
      if tonight.present > 0 { <LampGrid map={tonight.map}/> }
    </div>
  </main>
}

view SessionStrip(session: OpenSession) {
  <section class="board-panel session" aria-label="Side room">
    <div>
      <p class="eyebrow">{state_of(session)}</p>
      <h2>{session.title}</h2>
      <p class="muted"><StartedBy session={session}/></p>
    </div>
    if session.occupants.is_empty() {
      <p class="muted">"Nobody is in the room."</p>
    } else {
      <ul>
        for person in session.occupants { <li>{person.name}</li> }
      </ul>
    }
  </section>
}

view Quiet(title: Str, children: view()) {
  <div class="board-panel quiet">
    <Icon name={icons.moon_star}/><h2>{title}</h2><p>children()</p>
  </div>
}
