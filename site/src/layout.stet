// The frames around the screens.
import avatar { Avatar }
import icons { Icon }
import router
import widgets/dialog
import widgets/toasts
import ../../src/account
import ../../src/loan_lists
import ./sign_in { SignInAgain }

// Goes around every screen.
pub view Layout(children: view()) {
  <title>"Borrowed Class Periods"</title>
  if Server.session_ended { <SignInAgain/> }

  // An invisible screen keeps its typing and its scroll position.
  <div class.signed-out={Server.session_ended}>children()</div>
  <dialog.ConfirmDialog/>
  <toasts.ToastList/>

  // The last title wins, and the screen's may be private.
  if Server.session_ended { <title>"Sign in again"</title> }
}

// Goes around the screens that need no account.
pub view Plain(children: view()) in Layout { <main class="flow narrow">children()</main> }

// Goes around the screens that need one.
pub view Shell(children: view()) in Layout {
  live me = await Server.account.me()
  live to_answer = await Server.loan_lists.to_answer()

  task live { await Server.follow_changes() }

  <div class="shell side">
    <header>
      <a class="brand" href="/"><Icon name={icons.bell_ring}/>"Borrowed Periods"</a>
      <nav>
        <NavLink to="/"><Icon name={icons.house}/>"Home"</NavLink>
        <NavLink to="/loans">
          <Icon name={icons.arrow_left_right}/>
          "Loans"
          if not @to_answer.is_empty() {
            <span class="badge waiting" title="Waiting for your answer">"{@to_answer.size}"</span>
          }
        </NavLink>
        <NavLink to="/progress"><Icon name={icons.chart_no_axes_gantt}/>"Progress"</NavLink>
        <NavLink to="/timetable"><Icon name={icons.table_2}/>"Timetable"</NavLink>
        <NavLink to="/calendar"><Icon name={icons.calendar_days}/>"Calendar"</NavLink>
        if @me.is_principal {
          <NavLink to="/setup"><Icon name={icons.school}/>"Set up"</NavLink>
          <NavLink to="/people"><Icon name={icons.users}/>"People"</NavLink>
        }
      </nav>
      <a class="row me" href="/account" aria-label="Your account">
        <Avatar name={@me.name}/>
        <span class="wide-only">{@me.name}</span>
      </a>
    </header>
    children()
  </div>
}

view NavLink(to: Href, children: view()) {
  live is_current = to.text() == "/" + (router.segments().first() else "")

  <a href={to} aria-current={if @is_current { "page" }}>
    children()
  </a>
}

// An input and its label. If what's typed is refused, Stet puts the reason after the label, inside
// the div.
pub view Field(label: Str, ...input) {<div><label>{label} <input .../></label></div>}
