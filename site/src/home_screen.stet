// The first screen.
import ../../src/account
import ./layout { Screen }

view Home() at "/" in Screen {
  live me = await Server.account.me()

  <h1>"Good evening, {@me.name}"</h1>
}
