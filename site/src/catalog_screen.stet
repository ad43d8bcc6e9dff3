// The first screen, which lists the workshops that are coming up.
import ../../src/catalog
import ./layout { Shell }

view CatalogScreen() at "/" in Shell {
  live workshops = await Server.catalog.upcoming()

  <h1>"Free workshops"</h1>
  if @workshops.is_empty() { <p class="empty">"No workshops are coming up yet."</p> }
  <ul class="list">
    for workshop in @workshops { <li>{workshop.listing.title}</li> }
  </ul>
}
