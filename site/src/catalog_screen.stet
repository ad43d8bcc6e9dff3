// The first screen, which lists the workshops that are coming up.
import ../../src/catalog
import ../../src/workshop { Audience, Listing }
import ./layout { Shell }
import ./poster_card { PosterGrid }
import ./searching
import ./wording

view CatalogScreen(edit search: Text = "", edit age: Audience = :all_ages) at "/" in Shell {
  live posters = await Server.catalog.upcoming()
  live shown = @posters.filter(it => suits(it.listing, @age) and mentions(it.listing, @search))

  <hgroup class="welcome">
    <h1>"Free workshops at the library"</h1>
    <p>"Come alone or bring the whole family. If you sign up together, you get in together."</p>
  </hgroup>
  <div class="row">
    <h2>"Coming up"</h2>
    <div class="segmented end" role="group" aria-label="Who it's for">
      for audience in Audience.all {
        <button aria-pressed={audience == @age} on.click={@age = audience}>
          if audience is :all_ages { "Everything" } else { {wording.audience_label(audience)} }
        </button>
      }
    </div>
    <input type="search" aria-label="Search workshops" placeholder="Search" value={edit @search}/>
  </div>
  if @posters.is_empty() {
    <p class="empty">"No workshops are coming up yet."</p>
  } else if @shown.is_empty() {
    <p class="empty">"No workshops match that."</p>
  }
  <PosterGrid posters={@shown}/>
}

// A workshop for all ages suits each of them.
fn suits(listing: Listing, age: Audience) -> Bool {
  age is :all_ages or listing.audience is :all_ages or listing.audience == age
}

fn mentions(listing: Listing, search: Str) -> Bool {
  searching.contains("{listing.title} {listing.description} {listing.room}", search)
}
