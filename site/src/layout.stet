// What the screens share.
import avatar { Avatar }
import icons { Icon }
import router
import widgets/dialog
import widgets/toasts
import ../../src/account
import ../../src/orders
import ./sign_in { SignInAgain }

// Goes around every screen.
pub view Layout(children: view()) {
  <title>"Tulips Worth Waiting For"</title>
  if Server.session_ended { <SignInAgain/> }

  // An invisible screen keeps its typing and its scroll position.
  <div class.signed-out={Server.session_ended}>children()</div>
  <dialog.ConfirmDialog/>
  <toasts.ToastList/>

  // The last title wins, and the screen's may be private.
  if Server.session_ended { <title>"Sign in again"</title> }
}

// Goes around the screens that need an account.
pub view Shell(children: view()) in Layout {
  live name = await Server.account.my_name()
  live is_grower = await Server.account.is_grower()

  task live { await Server.follow_changes() }

  <div class="shell">
    <header>
      <a class="brand" href="/">"Tulips Worth Waiting For"</a>
      <Sections is_grower={@is_grower}/>
      <div class="row">
        <a href="/account" aria-label="Your account" title="Your account"><Avatar name={@name}/></a>
        <button class="ghost small" on.click={Server.sign_out("/")}>"Sign out"</button>
      </div>
    </header>
    <main class="flow">children()</main>
  </div>
}

view Sections(is_grower: Bool) {
  live section: Text = router.segments().first() else "tulips"

  <nav>
    <a href="/" aria-current={if @section == "tulips" { "page" }}>
      <Icon name={icons.flower_2}/>"Tulips"
    </a>
    if is_grower {
      <a href="/digging" aria-current={if @section == "digging" { "page" }}>
        <Icon name={icons.shovel}/>"Digging"
      </a>
      <a href="/parcels" aria-current={if @section == "parcels" { "page" }}>
        <Icon name={icons.package}/>"Parcels"
      </a>
      <a href="/people" aria-current={if @section == "people" { "page" }}>
        <Icon name={icons.users}/>"People"
      </a>
      <GrowersOwnOrders section={@section}/>
    } else {
      <OwnOrders section={@section}/>
    }
  </nav>
}

view GrowersOwnOrders(section: Str) {
  live is_expecting = Server.orders.is_expecting()

  if @is_expecting == true { <OwnOrders section={section}/> }
}

view OwnOrders(section: Str) {
  <a href="/orders" aria-current={if section == "orders" { "page" }}>
    <Icon name={icons.hourglass}/>"My orders"
  </a>
}

// An input and its label. If what's typed is refused, Stet puts the reason after the label, inside
// the div.
pub view Field(label: Str, ...input) {<div><label>{label} <input .../></label></div>}
