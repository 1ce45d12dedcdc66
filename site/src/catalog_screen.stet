// The first screen, with every variety.
import ../../src/varieties
import ./layout { Layout }

view CatalogScreen() at "/" in Layout {
  live listings = await Server.varieties.list()

  <header>
    <h1>"The tulips"</h1>
    <button on.click={Server.sign_out("/")}>"Sign out"</button>
  </header>
  <ul class="list">
    for listing in @listings { <li>{listing.profile.name}</li> }
  </ul>
}
