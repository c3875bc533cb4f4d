// The board's ranking: the most useful group in full, and then the ones that follow it.
import icons { Icon }
import ../../src/occupancy { OpenSession }
import ../../src/suggestions { Suggestion }
import ./board_groups { is_waiting, names_left_out, queue_length }
import ./session_panel { running_topic }
import ./wall_sizes

pub view NamesLeftOut(count: Int) {
  <em class="left-out">"{count.with_noun("name", "names")} left out"</em>
}

pub view TopSuggestion(top: Suggestion, session: OpenSession?, may_take: Bool) {
  live is_running = top.topic_id == running_topic(session)

  <section
    class="board-panel top"
    class.urgent={top.is_urgent}
    class.in-room={@is_running}
    aria-label={if @is_running { "In the side room" } else { "Teach next" }}
  >
    <header>
      <div>
        <p class="why">
          if @is_running {
            <Icon name={icons.door_open}/>
            "In the side room"
          } else if top.is_urgent {
            <Icon name={icons.zap}/>
            "Teach next: a lesson needs it"
          } else {
            "Teach next: the most missed"
          }
        </p>
        <h2 class="topic" style.--wall-size="{wall_sizes.top_title_size(top.title)}em">
          {top.title}
        </h2>
      </div>
      <p class="count"><strong class="size">"{top.size}"</strong> "missed it"</p>
    </header>
    <div class="shares">
      for share in top.shares if not share.names.is_empty() {
        <div class="share">
          <h3>"{share.name}, {share.room}"</h3>
          <ul>
            for name in share.names {
              <li><Member name={name} group={top} session={session}/></li>
            }
          </ul>
          if share.needed_for is some(lesson) { <p>"Needed for {lesson}"</p> }
        </div>
      }
    </div>
    if names_left_out(top) > 0 {
      <p class="more"><NamesLeftOut count={names_left_out(top)}/></p>
    }
    if may_take and not @is_running { <TakeLink group={top}>"Take this group"</TakeLink> }
  </section>
}

view Member(name: Str, group: Suggestion, session: OpenSession?) {
  <span class="member">
    {name}
    if is_waiting(name, group, session) { " " <small class="waiting">"Waiting"</small> }
  </span>
}

view TakeLink(group: Suggestion, children: view()) {
  <a
    class="button small take"
    href="/side-room/{group.topic_id}/start"
    aria-label="Take the {group.title} group"
  >
    children()
  </a>
}

pub view Queue(rest: [Suggestion], session: OpenSession?, may_take: Bool) {
  live running = running_topic(session)
  live shown = rest[..min(rest.size, queue_length)]

  <section class="board-panel queue">
    <h2 class="eyebrow">"After that"</h2>
    <ol>
      for place, next in @shown {
        <li class.urgent={next.is_urgent}>
          <span class="place">"{place + 2}"</span>
          <div>
            <strong class="topic" style.--wall-size="{wall_sizes.queue_title_size(next.title)}em">
              {next.title}
            </strong>
            if next.topic_id == @running {
              <span class="why in-room"><Icon name={icons.door_open}/>"In the side room"</span>
            }
            if next.is_urgent {
              <span class="why"><Icon name={icons.zap}/>"Needed next"</span>
            }
            <p class="names">
              for at, name in next.shares.flat_map(share => share.names) key at {
                if at > 0 { ", " }
                <Member name={name} group={next} session={session}/>
              }
              if names_left_out(next) > 0 {
                if names_left_out(next) < next.size { " · " }
                <NamesLeftOut count={names_left_out(next)}/>
              }
            </p>
          </div>
          if may_take and next.topic_id != @running { <TakeLink group={next}>"Take"</TakeLink> }
          <strong class="size">"{next.size}"</strong>
        </li>
      }
    </ol>
    if rest.is_empty() { <p class="more">"That's the last group tonight."</p> }
    if rest.size > @shown.size {
      <p class="more">"And {(rest.size - @shown.size).with_noun("more topic", "more topics")}"</p>
    }
  </section>
}
