// On a learner's screen, where the coordinator gives them a way to sign in or takes it away.
import calls
import widgets/dialog
import widgets/toasts
import ../../src/roll { LearnerId }
import ../../src/sign_ins { SignIn }

pub view SignInPanel(id: LearnerId) {
  live loaded = Server.sign_ins.of_learner(id)

  match @loaded {
    some(some(sign_in)) => <CurrentSignIn sign_in={sign_in}/>
    some(none) => <form class="row" on.submit={await Server.sign_ins.invite(id, form)}>
      <div>
        <input
          name="email"
          type="email"
          aria-label="Their email"
          placeholder="Their email, to sign in"
          required
          autocomplete="off"
        />
      </div>
      <button>"Invite"</button>
    </form>
    none => {}
  }
}

view CurrentSignIn(sign_in: SignIn) {
  live decision = calls.deciding_on(sign_in)

  <div class="row">
    <span class="muted">
      if sign_in.is_invited { "Invited as {sign_in.email}" } else { "Signs in as {sign_in.email}" }
    </span>
    if sign_in.is_invited {
      <button
        on.click={
          await Server.sign_ins.invite(sign_in.learner_id, sign_in.email)
          toasts.show("A new link is on its way.", kind: :success)
        }
      >
        "Send again"
      </button>
    }
    <button
      on.click={
        detail = "{sign_in.email} will no longer see this record."
        if await dialog.confirm("Remove this sign-in?", detail, accept: "Remove it") {
          await Server.sign_ins.remove(@decision.seen)
        }
      }
    >
      "Remove sign-in"
    </button>
  </div>
}
