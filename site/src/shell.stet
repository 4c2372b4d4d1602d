// The frame around the screens that need an account.
import avatar { Avatar }
import icons { Icon }
import router
import widgets/menus
import ../../src/account { Me }
import ../../src/inbox
import ./layout { Layout }

pub view Shell(children: view()) in Layout {
  live me = await Server.account.me()

  task live { await Server.follow_changes() }

  <div class="shell">
    <header>
      <a class="brand" href="/" aria-label="How You Left the Store">
        <Icon name={icons.store}/><span class="brand-name">"How You Left the Store"</span>
      </a>
      <nav>
        if @me.is_manager { <ManagerLinks/> }
        <NavLink path="check-in"><Icon name={icons.clipboard_check}/>"Check in"</NavLink>
        if not @me.is_manager {
          <NavLink path="record"><Icon name={icons.scroll_text}/>"My record"</NavLink>
        }
      </nav>
      <AccountMenu me={@me}/>
    </header>
    <main class="flow">children()</main>
  </div>
}

view ManagerLinks() {
  live unread = Server.inbox.unread_count()

  <NavLink path="overview"><Icon name={icons.layout_dashboard}/>"Overview"</NavLink>
  <NavLink path="roster"><Icon name={icons.calendar_clock}/>"Roster"</NavLink>
  <NavLink path="log"><Icon name={icons.calendar_days}/>"Shift log"</NavLink>
  <NavLink path="problems"><Icon name={icons.triangle_alert}/>"Problems"</NavLink>
  <NavLink path="explanations">
    <Icon name={icons.message_square_text}/>
    "Explanations"
    if @unread is some(count) and count > 0 { <span class="badge primary">"{count}"</span> }
  </NavLink>
}

view NavLink(path: Str, children: view()) {
  <a href="/{path}" aria-current={if router.segments().first() == path { "page" }}>
    children()
  </a>
}

view AccountMenu(me: Me) {
  <div class="row account-menu">
    <menus.Menu class="ghost" aria-label="Account menu">
      view label() {
        <Avatar name={me.name}/>
        <span class="wide-only user-name">{me.name}</span>
      }
      if me.is_manager {
        <menus.MenuLink href="/people"><Icon name={icons.users}/>"People"</menus.MenuLink>
        <menus.MenuLink href="/hours"><Icon name={icons.clock}/>"Store hours"</menus.MenuLink>
        <menus.MenuLink href="/record"><Icon name={icons.scroll_text}/>"My record"</menus.MenuLink>
      }
      <menus.MenuLink href="/account"><Icon name={icons.user}/>"Your account"</menus.MenuLink>
      <menus.MenuItem on.click={Server.sign_out("/")}>
        <Icon name={icons.log_out}/>
        "Sign out"
      </menus.MenuItem>
    </menus.Menu>
  </div>
}

// Takes the place of a screen that needs shifts, in a store that has none yet.
pub view NoHours() {
  live me = Server.account.me()

  <div class="empty">
    <Icon name={icons.clock}/>
    <h1>"The store's hours aren't set yet"</h1>
    if @me?.is_manager == true {
      <p>"Say when each shift starts, and then invite your cashiers."</p>
      <a class="button primary" href="/hours">"Set the hours"</a>
    } else {
      <p>"You can check in once your manager has set them."</p>
    }
  </div>
}
