// An organizer's screen for one workshop, with who is coming and who is waiting.
import calls
import icons { Icon }
import widgets/dialog
import widgets/menus
import ../../src/catalog { Poster }
import ../../src/desk
import ../../src/posting
import ./guest_table { Group, RosterTable }
import ./layout { Shell }
import ./workshop_screen { WorkshopHeading }

view RosterScreen(id: Text) at "/desk/{id}" in Shell {
  live poster = await Server.catalog.one(id)
  live guests = await Server.desk.guests(id)
  live turnout = await Server.desk.attendance(id)
  live board = @poster.board

  <title>"Roster for {@poster.listing.title}"</title>
  <WorkshopHeading poster={@poster}><Toolbar poster={@poster}/></WorkshopHeading>
  <dl class="stats">
    <div><dt>"Seats taken"</dt><dd>"{@board.taken_seats()} of {@board.terms.seats}"</dd></div>
    <div><dt>"Seats saved"</dt><dd>"{@board.saved_seats()}"</dd></div>
    <div><dt>"People waiting"</dt><dd>"{@board.waiting().sum(it => it.size)}"</dd></div>
    <div><dt>"Pass limit"</dt><dd>"{@board.terms.pass_limit}"</dd></div>
  </dl>
  <p class="turnout">
    <strong>"Attendance: "</strong>
    if @turnout is some(people) {
      "{people.attended} attended, {people.no_shows.with_noun("no-show", "no-shows")}"
    } else {
      "not recorded"
    }
  </p>
  for group in Group.all if group is not :absent or @board.has_had_last_call {
    <h2>{group.label}</h2>
    <RosterTable poster={@poster} guests={@guests} group={group}/>
  }
}

view Toolbar(poster: Poster) {
  live decision = calls.deciding_on(poster.listing)

  action cancel() {
    skip if running

    is_sure = await dialog.confirm(
      "Cancel {poster.listing.title}?",
      detail: "We'll email everyone who signed up. This can't be undone.",
      accept: "Cancel it",
      decline: "Keep it",
      is_destructive: true,
    )
    if is_sure { await Server.posting.cancel(poster.id, @decision.seen) }
  }

  <div class="row screen-only">
    if poster.stage.is_line_moving() {
      <a class="button" href="/desk/{poster.id}/door"><Icon name={icons.door_open}/>"Door"</a>
    }
    if poster.stage is :open {
      <a class="button" href="/desk/{poster.id}/edit"><Icon name={icons.pencil}/>"Edit"</a>
    }
    <button on.click={Window.print()}><Icon name={icons.printer}/>"Print"</button>
    <menus.Menu class="icon" aria-label="More">
      view label() { <Icon name={icons.ellipsis}/> }
      <menus.MenuLink href="/workshops/{poster.id}">"See it as patrons do"</menus.MenuLink>
      <menus.MenuLink href="/desk/new?copy_of={poster.id}">"Post another session"</menus.MenuLink>
      if poster.stage is :open {
        <menus.MenuItem class="danger" on.click={cancel()}>"Cancel workshop"</menus.MenuItem>
      }
    </menus.Menu>
  </div>
}
