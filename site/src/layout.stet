// What the screens share.
import avatar { Avatar }
import drafts
import icons { Icon }
import router
import widgets/dialog
import widgets/toasts
import widgets/tooltips
import ../../src/account
import ../../src/reading
import ./sign_in { SignInAgain }

// Goes around every screen.
pub view Layout(children: view()) {
  <title>"Handbook"</title>
  if Server.session_ended { <SignInAgain/> }

  // An invisible screen keeps its typing and its scroll position.
  <div class.signed-out={Server.session_ended}>children()</div>
  <dialog.ConfirmDialog/>
  <toasts.ToastList/>
  <tooltips.Tooltips/>

  // The last title wins, and the screen's may be private.
  if Server.session_ended { <title>"Sign in again"</title> }
}

// Goes around the screens that a visitor can reach.
pub view Doorway(children: view()) in Layout { <Cover>children()</Cover> }

// The app's name, above a small form or a message.
pub view Cover(children: view()) {
  <main class="flow narrow doorway">
    <hgroup>
      <Icon name={icons.book_open_text}/>
      <p class="wordmark">"The Handbook"</p>
      <p>"Just the parts that apply to you."</p>
    </hgroup>
    children()
  </main>
}

// Goes around the screens that need an account.
pub view Shell(children: view()) in Layout {
  live me = await Server.account.me()
  live flag_count = await Server.reading.flag_count()
  live section = section_of(router.segments(), @me.id)

  // Shows what other people have done meanwhile.
  task live { await Server.follow_changes() }

  <div class="shell side">
    <header>
      <a class="brand" href="/"><Icon name={icons.book_open_text}/>"The Handbook"</a>
      <nav aria-label="Main" class.long-menu={@me.may.has(:manage)}>
        <NavLink is_current={@section == ""} href="/">
          <Icon name={icons.book_open}/>
          "Handbook"
          if @flag_count > 0 {
            <span class="count">"{@flag_count}" <span class="sr-only">" changed"</span></span>
          }
        </NavLink>
        <NavLink is_current={@section == "anniversary"} href="/anniversary">
          <Icon name={icons.cake}/>"Anniversary"
        </NavLink>
        <NavLink is_current={@section == "records"} href="/records">
          <Icon name={icons.file_check}/>"Records"
        </NavLink>
        if @me.may.has(:write) {
          <NavLink is_current={@section == "draft"} href="/draft">
            <Icon name={icons.pen_line}/>"Draft"
          </NavLink>
          <NavLink is_current={@section == "preview"} href="/preview">
            <Icon name={icons.eye}/>"Preview"
          </NavLink>
          <NavLink is_current={@section == "publish"} href="/publish">
            <Icon name={icons.send}/>"Publish"
          </NavLink>
        }
        if @me.may.has(:manage) {
          <NavLink is_current={@section == "people"} href="/people">
            <Icon name={icons.users}/>"People"
          </NavLink>
          <NavLink is_current={@section == "company"} href="/company">
            <Icon name={icons.building}/>
            "Company"
          </NavLink>
        }
      </nav>
      <div class="row me">
        <a href="/account" aria-label="Your account">
          <Avatar name={@me.name}/>
          <span class="wide-only">{@me.name}</span>
        </a>
        <button class="ghost icon" aria-label="Sign out" on.click={Server.sign_out("/")}>
          <Icon name={icons.log_out}/>
        </button>
      </div>
    </header>
    <main class="flow">
      children()
      <drafts.UnsavedDrafts/>
    </main>
  </div>
}

// The part of the menu that an address belongs to. Records is only for someone's own.
fn section_of(segments: [Text], own_id: Str) -> Text {
  match segments {
    ["records", id, ..] | ["people", id, "records"] => if id == own_id {
      "records"
    } else {
      "people"
    }
    [first, ..] => first
    [] => ""
  }
}

view NavLink(is_current: Bool, children: view(), ...a) {
  <a aria-current={if is_current { "page" }} ...>
    children()
  </a>
}

// An input and its label. If what's typed is refused, Stet puts the reason after the label, inside
// the div.
pub view Field(label: Str, ...input) {<div><label>{label} <input .../></label></div>}
