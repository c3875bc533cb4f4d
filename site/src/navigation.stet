// The bar along the top, which offers each person the screens that their role may use.
import avatar { Avatar }
import icons { Icon }
import router
import widgets/menus
import ../../src/account { Me }

pub view TopBar(me: Me) {
  <header>
    <a class="brand" href="/"><Icon name={icons.moon_star}/>"Catch-Up Log"</a>
    if me.role is not :learner {
      <nav aria-label="Main">
        <NavLink to="/board"><Icon name={icons.radar}/>"Board"</NavLink>
        if me.role is not :volunteer {
          <NavLink to="/register"><Icon name={icons.clipboard_check}/>"Register"</NavLink>
        }
        <NavLink to="/side-room"><Icon name={icons.door_open}/>"Side room"</NavLink>
        <NavLink to="/log"><Icon name={icons.scroll_text}/>"Log"</NavLink>
        <NavLink to="/learners"><Icon name={icons.users}/>"Learners"</NavLink>
        if me.role is :coordinator {
          <NavLink to="/setup/course" section="/setup">
            <Icon name={icons.settings}/>"Setup"
          </NavLink>
        }
      </nav>
    }
    <div class="row end"><AccountMenu me={me}/></div>
  </header>
}

// The link is marked as current on any address that starts with `section`, or else with its own.
pub view NavLink(to: Href, section: Str? = none, children: view()) {
  live is_current = router.url.starts_with(section else "{to}")

  <a href={to} aria-current={if @is_current { "page" }}>
    children()
  </a>
}

view AccountMenu(me: Me) {
  <menus.Menu class="ghost" aria-label="Your account">
    view label() {
      <Avatar name={me.name}/>
      <span class="wide-only">{me.name}</span>
    }
    <menus.MenuLink href="/account">"Your password"</menus.MenuLink>
    <menus.MenuItem on.click={Server.sign_out("/")}>"Sign out"</menus.MenuItem>
  </menus.Menu>
}
