// The volunteer's screens: the groups to choose from, and the form that logs a catch-up
// without a session.
import icons { Icon }
import locale
import router
import widgets/toasts
import ../../src/board
import ../../src/course { TopicId }
import ../../src/roll { LearnerId }
import ../../src/side_room { Candidate }
import ../../src/suggestions { Suggestion }
import ../../src/teaching
import ./candidate_label { CandidateLabel }
import ./forms { LearnerTick }
import ./layout { Screen }
import ./session_panel { SessionPanel, running_topic }

view SideRoomScreen() at "/side-room" in Screen {
  live tonight = await Server.board.tonight()
  live current = await Server.side_room.current()
  live missed = await Server.side_room.missed_topics()
  live ungrouped =
    @missed.filter(topic => not @tonight.suggestions.any(it => it.topic_id == topic.id))

  <title>"Side room"</title>
  <hgroup>
    <h1>"Side room"</h1><p>"The groups in the building now, with the most useful first."</p>
  </hgroup>
  if @current is some(current) { <SessionPanel key={current.shown.id} current={current}/> }
  if @tonight.suggestions.is_empty() {
    <p class="empty">"Nobody in the building has anything to catch up on."</p>
  }
  <div class="groups">
    for place, group in @tonight.suggestions {
      <GroupCard
        group={group}
        is_first={place == 0 and @tonight.session is none}
        is_running={group.topic_id == running_topic(@tonight.session)}
      />
    }
  </div>
  if not @ungrouped.is_empty() {
    <section>
      <h2>"Missed by people who aren't here"</h2>
      <ul class="list">
        for topic in @ungrouped {
          <li><div>{topic.title}</div><LogLink topic_id={topic.id} title={topic.title}/></li>
        }
      </ul>
    </section>
  }
}

view LogLink(topic_id: TopicId, title: Str) {
  <a href="/side-room/{topic_id}" aria-label="Log a catch-up on {title} without a session">
    "Log without a session"
  </a>
}

view GroupCard(group: Suggestion, is_first: Bool, is_running: Bool) {
  <article class="card group" class.first={is_first}>
    <h2>{group.title}</h2>
    <p class="badges">
      <span class="badge size">{group.size.with_noun("person", "people")}</span>
      if is_running { <span class="badge in-room">"In the side room"</span> }
      if group.is_urgent {
        <span class="badge gap urgent"><Icon name={icons.zap}/>"Needed next"</span>
      }
    </p>
    <dl>
      for share in group.shares {
        <div><dt>"{share.name}, {share.room}"</dt><dd>{share.names.join(", ")}</dd></div>
      }
    </dl>
    <div class="row">
      if not is_running {
        <a
          class="button"
          class.primary={is_first}
          href="/side-room/{group.topic_id}/start"
          aria-label="Take the {group.title} group"
        >
          "Take this group"
        </a>
      }
      <LogLink topic_id={group.topic_id} title={group.title}/>
    </div>
  </article>
}

// This is "Log without a session".
view CatchUpScreen(topic_id: TopicId) at "/side-room/{topic_id}" in Screen {
  live catch_up = await Server.side_room.catch_up(topic_id)

  // These are set as the screen opens, so that midnight doesn't change the evening, and someone who
  // arrives halfway through isn't ticked.
  var evening = @catch_up.evening
  var ticked = @catch_up.candidates.filter(it => it.is_here).map(it => it.id)
  live taught = @catch_up.candidates.map(it => it.id).filter(id => @ticked.has(id))

  <title>"Catch-up on {@catch_up.title}"</title>
  <hgroup><h1>"Catch-up on {@catch_up.title}"</h1><p>{@catch_up.summary}</p></hgroup>
  <form
    class="short-form"
    on.submit={
      _ = await Server.teaching.log_catch_up(topic_id, @taught, @evening)
      toasts.show("The catch-up is logged.", kind: :success)
      router.push("/side-room")
    }
  >
    if @evening != @catch_up.evening {
      <p class="alert">"This will be logged for {locale.date(@evening, :full)}."</p>
    }
    if @catch_up.candidates.is_empty() {
      <p class="empty">"Nobody needs to catch up on this now."</p>
    }
    <Candidates
      legend="Who came to the side room?"
      people={@catch_up.candidates.filter(it => it.is_here)}
      ticked={edit @ticked}
    />
    <Candidates
      legend="Missed it too, but not in the building"
      people={@catch_up.candidates.filter(it => not it.is_here)}
      ticked={edit @ticked}
    />
    <footer>
      <button type="button" on.click={router.push("/side-room")}>"Back"</button>
      <button class="primary" disabled={@taught.is_empty()}>
        "Log the catch-up for {@taught.size.with_noun("person", "people")}"
      </button>
    </footer>
  </form>
}

pub view Candidates(legend: Str, people: [Candidate], edit ticked: List<LearnerId>) {
  if people.is_empty() { return }
  <fieldset class="ticks">
    <legend>{legend}</legend>
    for person in people {
      <LearnerTick id={person.id} ticked={edit @ticked}>
        <CandidateLabel person={person}/>
      </LearnerTick>
    }
  </fieldset>
}
