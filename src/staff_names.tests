// Every member of staff has a name, which a coordinator can change.
import calls { Seen }
import server/scenarios { TestClient }
import ./account
import ./helpers { Center, at_sample_center, invite_learner }
import ./people { Person }
import ./sign_ins

fn Center.account(self, name: Str) -> Person {
  copy (@admin.send(Server.people.list()).first_where(it => it.email == "{name}@example.com")
    else never)
}

// Priya Nair accepts a sign-in, which is then removed.
fn former_learner(center: Center) -> TestClient {
  id = center.learner["Priya Nair"]
  priya = invite_learner(center.admin, id, "priya")
  sign_in = center.admin.send(Server.sign_ins.of_learner(id)) else never
  center.admin.send(Server.sign_ins.remove(Seen.of(sign_in)))
  priya
}

test "an account with no name isn't given a staff role" with scenarios {
  at_sample_center(center => {
    priya = former_learner(center)
    expect priya.send(Server.account.my_record()) is none
    expect priya.send(Server.account.me()).name == "Unnamed"

    giving =
      Server.people.set_role(center.account("priya").id, each(:volunteer, :tutor, :coordinator))
    expect center.admin.send(giving) fails e
      and e.message == "That account has no name. Give it one, so that the log can say who it is."
    expect priya.send(Server.account.me()).role == :learner
  })
}
