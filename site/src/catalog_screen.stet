// The first screen, with every variety and how long a new order for it would wait.
import icons { Icon }
import text_search
import ../../src/account
import ../../src/catalog { Listing }
import ./layout { Shell }
import ./portrait { Portrait }
import ./words

view CatalogScreen(edit search: Text = "") at "/" in Shell {
  live listings = await Server.catalog.list()
  live is_grower = await Server.account.is_grower()
  live found = @listings.filter(listing => is_match(listing, @search))

  <header>
    <hgroup>
      <h1>"The tulips"</h1>
      <p>"Each one multiplies at its own pace. Order a few bulbs, and see which year is yours."</p>
    </hgroup>
    <div class="row tools">
      if not @listings.is_empty() {
        <input
          type="search"
          aria-label="Search"
          placeholder="Name, group or color"
          value={edit @search}
        />
      }
      if @is_grower {
        <a class="button primary" href="/tulips/new"><Icon name={icons.plus}/>"List a variety"</a>
      }
    </div>
  </header>
  if @listings.is_empty() {
    <p class="empty">"No varieties have been listed yet."</p>
  } else if @found.is_empty() {
    <p class="empty">"No variety matches that."</p>
  }
  <ul class="catalog">
    for listing in @found { <ListingCard listing={listing}/> }
  </ul>
}

fn is_match(listing: Listing, search: Str) -> Bool {
  profile = listing.profile
  colors = "{profile.petal.label} {profile.flame?.label else ""}"
  text_search.contains("{profile.name} {profile.group.label} {colors}", search)
}

view ListingCard(listing: Listing) {
  <li class="card">
    <div class="plate"><Portrait profile={listing.profile}/></div>
    <hgroup>
      <h2><a href="/tulips/{listing.id}">{listing.profile.name}</a></h2>
      <p>{words.lineage(listing.profile)}</p>
    </hgroup>
    <p class="outlook">
      if not listing.is_open {
        "Closed to new orders"
      } else if listing.soonest_year is some(year) {
        "Order now for " <strong class="year">"{year}"</strong>
      } else {
        "No year in sight"
      }
    </p>
  </li>
}
