// One workshop, with its seats and its line.
import icons { Icon }
import locale
import ../../src/catalog { Poster }
import ./layout { Shell }
import ./poster_card { AudienceBadge, DateTile }
import ./seat_map { SeatMap }
import ./waiting_line { WaitingLine }
import ./wording
import ./party_panel { PartyPanel }
import ../../src/account
import ./line_history { LineHistory }

view WorkshopScreen(id: Text) at "/workshops/{id}" in Shell {
  live poster = await Server.catalog.one(id)
  live profile = await Server.account.my_profile()
  live board = @poster.board

  <title>{@poster.listing.title}</title>
  <WorkshopHeading poster={@poster}>
    if @profile?.is_organizer == true {
      <a class="button" href="/desk/{id}"><Icon name={icons.clipboard_list}/>"Roster"</a>
    }
  </WorkshopHeading>
  if not @poster.listing.description.is_blank() {
    <p class="description">{@poster.listing.description}</p>
  }
  <div class="workshop">
    <aside aria-label="Your party">
      <PartyPanel poster={@poster} is_signed_in={@profile is not none}/>
    </aside>
    <div class="stack">
      <div class="card stack">
        <h2>{wording.seats(@board.terms.seats)}</h2>
        <SeatMap board={@board}/>
      </div>
      <div class="card stack">
        <hgroup>
          <h2>"The line"</h2>
          <p>{wording.promise(@board.terms.pass_limit)}</p>
        </hgroup>
        <WaitingLine board={@board}/>
      </div>
      <div class="card stack">
        <h2>"What's happened"</h2>
        <LineHistory id={id}/>
      </div>
    </div>
  </div>
}

// `children` are the buttons beside the title.
pub view WorkshopHeading(poster: Poster, children: view()) {
  live listing = poster.listing
  var viewer_zone = locale.zone_name()

  <header class="heading">
    <DateTile date={@listing.date}/>
    <div class="title">
      <h1>{@listing.title}</h1>
      <p class="details">
        <span><Icon name={icons.calendar}/>{locale.date(@listing.date, :full)}</span>
        <span><Icon name={icons.clock}/>{wording.hours(@listing)}</span>
        if @viewer_zone != poster.time_zone {
          <span><Icon name={icons.globe}/>"{poster.time_zone} time"</span>
        }
        <span><Icon name={icons.map_pin}/>{@listing.room}</span>
        <AudienceBadge audience={@listing.audience}/>
      </p>
    </div>
    children()
  </header>
  if poster.stage is :canceled {
    <p class="alert danger">"This workshop has been canceled."</p>
  }
  if poster.stage is :started {
    <p class="alert screen-only">
      "This workshop has started. Sign-up is closed, but the line moves until it ends."
    </p>
  }
  if poster.stage is :ended {
    <p class="alert">"The list closed when this workshop ended."</p>
  }
}
