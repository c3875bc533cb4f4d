// The control room display.
import icons { Icon }
import locale
import ../../src/board { Board }
import ../../src/occupancy { OpenSession }
import ./board_ranking { NamesLeftOut, Queue, TopSuggestion }
import ./lamp_grid { LampGrid }
import ./layout { Layout, Shell }
import ./session_panel { StartedBy, state_of }
import ./wall_lamps
import ./wall_names
import ./wall_sizes

view BoardScreen() at "/board" in Shell {
  live tonight = await Server.board.tonight()

  <ControlRoom tonight={@tonight} is_wall={false}>
    <a
      class="button ghost icon wide-only"
      href="/display"
      aria-label="Hide the menu, for a wall display"
    >
      <Icon name={icons.maximize}/>
    </a>
  </ControlRoom>
}

view WallDisplay() at "/display" in Layout {
  live tonight = await Server.board.tonight()

  task live { await Server.follow_changes() }

  <ControlRoom tonight={@tonight} is_wall={true}>
    <a class="button ghost icon" href="/board" aria-label="Show the menu">
      <Icon name={icons.minimize}/>
    </a>
  </ControlRoom>
}

// Nobody can scroll a screen on the wall, so that shows only what fits, and counts the rest.
view ControlRoom(tonight: Board, is_wall: Bool, children: view()) {
  live groups = if is_wall {
    wall_names.groups_that_fit(tonight.suggestions, tonight.session)
  } else {
    tonight.suggestions
  }

  live lamps = if is_wall { wall_lamps.that_fit(tonight.map) } else { tonight.map }

  <title>"Board"</title>
  <main class="control-room dark" class.wall={is_wall}>
    <header>
      <hgroup>
        <h1>"Tonight, {locale.time(tonight.time)}"</h1>
        <p>{locale.date(tonight.evening, :full)}</p>
      </hgroup>
      <dl class="figures">
        <div>
          <dt>"In the building"</dt>
          <dd>"{tonight.present}" <small>" of {tonight.enrolled}"</small></dd>
        </div>
        <div><dt>"Their open gaps"</dt><dd>"{tonight.open_gaps}"</dd></div>
        <div><dt>"Closed tonight"</dt><dd>"{tonight.closed_gaps}"</dd></div>
      </dl>
      children()
    </header>
    if tonight.session is some(session) {
      <SessionStrip
        session={session}
        named={if is_wall { wall_names.occupant_count(session) } else { session.occupants.size }}
      />
    }
    <div class="panels">
      <div class="ranking">
        if @groups.first() is some(top) {
          <TopSuggestion
            key={top.topic_id}
            top={top}
            session={tonight.session}
            may_take={not is_wall}
          />
          <Queue rest={@groups[1..]} session={tonight.session} may_take={not is_wall}/>
        } else if tonight.enrolled == 0 {
          <Quiet title="There are no learners yet">
            "The coordinator adds classes under Setup, and then people under Learners."
          </Quiet>
        } else if tonight.present == 0 {
          <Quiet title="Nobody is in the building">
            "Gaps light up here as tutors log arrivals."
          </Quiet>
        } else {
          <Quiet title="Everyone here is caught up">
            if tonight.session is none { "The side room is free." }
          </Quiet>
        }
      </div>
      if tonight.present > 0 {
        <LampGrid map={@lamps} present={tonight.present} topics={tonight.map.titles.size}/>
      }
    </div>
  </main>
}

view SessionStrip(session: OpenSession, named: Int) {
  <section class="board-panel session" aria-label="Side room">
    <div>
      <p class="eyebrow">{state_of(session)}</p>
      <h2 style.--wall-size="{wall_sizes.session_title_size(session.title)}em">{session.title}</h2>
      <p class="muted"><StartedBy session={session}/></p>
    </div>
    if session.occupants.is_empty() {
      <p class="muted">"Nobody is in the room."</p>
    } else {
      <ul>
        for person in session.occupants[..named] { <li>{person.name}</li> }
        if named < session.occupants.size {
          <li><NamesLeftOut count={session.occupants.size - named}/></li>
        }
      </ul>
    }
  </section>
}

view Quiet(title: Str, children: view()) {
  <div class="board-panel quiet">
    <Icon name={icons.moon_star}/><h2>{title}</h2><p>children()</p>
  </div>
}
