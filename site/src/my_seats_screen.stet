// The workshops that the user has signed up for.
import ../../src/parties
import ./layout { Shell }
import ./poster_card { PosterGrid }

view MySeatsScreen() at "/my-seats" in Shell {
  live posters = await Server.parties.my_workshops()
  live coming = @posters.filter(it => it.stage.is_line_moving())
  live over = @posters.filter(it => not it.stage.is_line_moving()).reversed()

  <title>"My seats"</title>
  <h1>"My seats"</h1>
  if @coming.is_empty() {
    <div class="empty">
      <p>"You haven't signed up for anything that's coming up."</p>
      <a class="button primary" href="/">"Find a workshop"</a>
    </div>
  }
  <PosterGrid posters={@coming}/>
  if not @over.is_empty() {
    <h2>"Past and canceled"</h2>
    <PosterGrid posters={@over}/>
  }
}
