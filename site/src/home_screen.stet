// The first screen, which depends on who has signed in.
import locale
import router
import widgets/dialog
import ../../src/account
import ../../src/sample
import ./layout { Screen }
import ./record_view { RecordView }

view Home() at "/" in Screen {
  live me = await Server.account.me()

  match @me.role {
    :learner => <Redirect to="/my-record"/>
    :volunteer => <Redirect to="/side-room"/>
    :tutor => <Redirect to="/register"/>
    :coordinator => <CoordinatorHome/>
  }
}

view MyRecord() at "/my-record" in Screen {
  live mine = await Server.account.my_record()

  <title>"Your record"</title>
  if @mine is some(shown) {
    <hgroup>
      <h1>"Hello, {shown.name}"</h1>
      if shown.class is some(class) {
        <p>"You're in {class}. If you've missed a topic, we'll try to fit you into a catch-up."</p>
      } else {
        <p>"You aren't in a class at the moment."</p>
      }
    </hgroup>
    <RecordView shown={shown}/>
  } else {
    <p class="empty">"Your account isn't linked to a learner. Ask the coordinator to link it."</p>
  }
}

view Redirect(to: Href) {
  task go { router.replace(to) }
}

view CoordinatorHome() {
  live is_new = Server.sample.can_load()

  match @is_new {
    some(true) => <Welcome/>
    some(false) => <Redirect to="/board"/>
    none => {}
  }
}

view Welcome() {
  <hgroup>
    <h1>"Welcome to your center"</h1>
    <p>
      "Tutors log who came and what was taught. The board shows which catch-up would help most."
    </p>
  </hgroup>
  <div class="columns">
    <div class="card stack">
      <h2>"Look around first"</h2>
      <p>"Three made-up classes, five weeks into a numeracy course, with an evening under way."</p>
      <button
        class="primary"
        on.click={
          warning =
            "Nothing ever leaves the log, so do this only on a server that's for trying things out."
          if await dialog.confirm("Load made-up people?", warning, accept: "Load it") {
            await Server.sample.load(true, locale.zone_name())
          }
        }
      >
        "Load the sample evening"
      </button>
    </div>
    <div class="card stack">
      <h2>"Set up for real"</h2>
      <p>"Take our 14 topics, from place value to payslips. Then add your classes and learners."</p>
      <div class="row">
        <button on.click={await Server.sample.load(false, locale.zone_name())}>
          "Start with this course"
        </button>
        <button
          class="ghost"
          on.click={
            await Server.sample.skip(locale.zone_name())
            router.push("/setup/course")
          }
        >
          "Write my own"
        </button>
      </div>
    </div>
  </div>
}
