// The first screen, with every variety.
import ../../src/catalog
import ./layout { Shell }

view CatalogScreen() at "/" in Shell {
  live listings = await Server.catalog.list()

  <h1>"The tulips"</h1>
  <ul class="list">
    for listing in @listings { <li>{listing.profile.name}</li> }
  </ul>
}
