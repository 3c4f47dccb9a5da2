// What the screens share.
import avatar { Avatar }
import icons { Icon }
import router
import widgets/toasts
import ../../share/words
import ../../src/account
import ./sign_in { SignInAgain }

// Goes around every screen, including the sign-in form.
pub view Layout(children: view()) {
  <title>"Gear Aboard That Day"</title>
  if Server.session_ended { <SignInAgain/> }

  // An invisible screen keeps its typing and its scroll position.
  <div class.signed-out={Server.session_ended}>children()</div>

  // The last title wins, and the screen's may be private.
  if Server.session_ended { <title>"Sign in again"</title> }
}

// Goes around the screens that need no account.
pub view Doorway(children: view()) in Layout { <main class="flow narrow">children()</main> }

// Goes around the screens that need an account.
pub view Shell(children: view()) in Layout {
  live name = await Server.account.my_name()
  live is_staff = await Server.account.is_staff()

  // A skipper and an assessor may be looking at the same loss while they talk.
  task live { await Server.follow_changes() }

  <div class="shell side">
    <header class="dark">
      <a class="brand" href="/"><Icon name={icons.anchor}/>"Gear Aboard"</a>
      <nav>
        if @is_staff {
          <NavLink href="/fleet" section="fleet"><Icon name={icons.ship}/>"Fleet"</NavLink>
        }
        <NavLink href="/gear" section="gear"><Icon name={icons.package}/>"My gear"</NavLink>
        <NavLink href="/logbook" section="logbook"><Icon name={icons.book_open}/>"Logbook"</NavLink>
        <NavLink href="/losses" section="losses"><Icon name={icons.life_buoy}/>"Losses"</NavLink>
        <NavLink href="/reduction" section="reduction">
          <Icon name={icons.trending_down}/>"Reduction"
        </NavLink>
        <NavLink href="/deductible" section="deductible">
          <Icon name={icons.coins}/>"Deductible"
        </NavLink>
        if @is_staff {
          <NavLink href="/people" section="people" class="wide-only">
            <Icon name={icons.users}/>"People"
          </NavLink>
        }
      </nav>
      <div class="row signed-in-as">
        <a href="/account" aria-label="Your account"><Avatar name={@name}/><span>{@name}</span></a>
        <button class="ghost icon" aria-label="Sign out" on.click={Server.sign_out("/")}>
          <Icon name={icons.log_out}/>
        </button>
      </div>
    </header>
    <main class="flow">children()</main>
  </div>
  <toasts.ToastList/>
}

// `section` is the first part of the addresses that the link stands for.
view NavLink(section: Str, children: view(), ...a) {
  <a aria-current={if (router.segments().first() else "") == section { "page" }} ...>
    children()
  </a>
}

// An input and its label. If what's typed is refused, Stet puts the reason after the label, inside
// the div.
pub view Field(label: Str, hint: Str = "", ...input) {
  <div>
    <label>
      {label}
      <input .../>
    </label>
    if not hint.is_empty() { <small class="muted">{hint}</small> }
  </div>
}

// A field for a whole number, which may be typed as it's printed, as in 1 500.
pub view NumberField(label: Str, start: Int? = none, hint: Str = "", ...input) {
  var typed: Text = start.map(it => "{it}") else ""

  <Field
    label={label}
    hint={hint}
    inputmode="numeric"
    value={edit @typed}
    form-value={words.ungrouped(@typed)}
    ...
  />
}
