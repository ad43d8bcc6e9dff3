// The forms with which an organizer posts, copies and edits a workshop.
import editing { Draft }
import locale
import router
import text_search
import time
import widgets/combobox
import ../../src/posting { Details }
import ../../src/workshop { Audience, Listing }
import ../../share/seating { Terms }
import ./layout { Field, Shell }
import ./searching
import ./wording

// A copy has everything but the original's date.
fn fill_in(edit draft: Draft<Details>, original: Details?) {
  if original is some(details) {
    draft.set(details)
    draft.listing.date = Draft<time.Date>.blank()
  } else {
    draft.time_zone.set(locale.zone_name() else "UTC")
    draft.terms.set(Terms { seats: 12, pass_limit: 2, largest_party: 8 })
  }
}

view NewWorkshopScreen(copy_of: Text? = none) at "/desk/new" in Shell {
  live original = await Server.posting.original(copy_of)
  var draft = Draft<Details>.blank().preset((edit blank) => fill_in(edit blank, @original))

  <title>"Post a workshop"</title>
  <h1>"Post a workshop"</h1>
  <form
    class="posting"
    edits={edit @draft}
    key={copy_of else ""}
    on.submit={
      id = await Server.posting.post(form)
      router.push("/desk/{id}")
    }
  >
    <ListingFields listing={edit @draft.listing} time_zone={edit @draft.time_zone}/>
    <TermsFields terms={edit @draft.terms}/>
    <footer><button class="primary">"Post workshop"</button></footer>
  </form>
}

view EditWorkshopScreen(id: Text) at "/desk/{id}/edit" in Shell {
  live saved = await Server.posting.details(id)
  var draft = Draft.of(@saved)

  <title>"Edit {@saved.listing.title}"</title>
  <hgroup>
    <h1>"Edit {@saved.listing.title}"</h1>
    <p>
      "If you change the room, the date, the times or the zone, we'll email everyone who signed up. A new date, start or zone also clears any check-ins."
    </p>
  </hgroup>
  <form
    class="posting"
    edits={edit @draft}
    key={id}
    on.submit={
      await Server.posting.update(id, form)
      router.push("/desk/{id}")
    }
  >
    <ListingFields listing={edit @draft.listing} time_zone={edit @draft.time_zone}/>
    <TermsFields terms={edit @draft.terms}/>
    <footer>
      <button class="primary">"Save changes"</button>
      <button type="button" on.click={router.push("/desk/{id}")}>"Discard"</button>
    </footer>
  </form>
}

view ListingFields(edit listing: Draft<Listing>, edit time_zone: Draft<Text>) {
  <div class="card stack">
    <h2>"What and when"</h2>
    <Field label="Title" value={edit @listing.title} required/>
    <div>
      <label>"Description" <textarea rows="4" value={edit @listing.description}></textarea></label>
    </div>
    <div class="fields">
      <Field label="Room" value={edit @listing.room} required/>
      <label>
        "Who it's for"
        <select value={edit @listing.audience}>
          for audience in Audience.all {
            <option value={audience.name}>{wording.audience_label(audience)}</option>
          }
        </select>
      </label>
    </div>
    <div class="fields">
      <Field label="Date" type="date" value={edit @listing.date} required/>
      <Field label="Starts" type="time" value={edit @listing.start_time} required/>
      <Field label="Ends" type="time" value={edit @listing.end_time} required/>
    </div>
    <TimeZoneField time_zone={edit @time_zone}/>
  </div>
}

// There are some 600 zones, so this only suggests the first that match.
view TimeZoneField(edit time_zone: Draft<Text>) {
  live known = Server.posting.time_zones()
  live wanted = searching.single_spaced(@time_zone.text()).replace(" ", "_")
  live matches = (@known else []).filter(name => text_search.contains(name, @wanted))

  <div>
    <label>
      "Time zone"
      <combobox.Combobox
        form-part={edit @time_zone}
        text={@time_zone.text()}
        options={@matches[..min(@matches.size, 60)]}
        placeholder="Search for a city"
        required
        on.input={@time_zone.set(value)}
        on.pick={@time_zone.set(value)}
      >
        view row(name) { {name} }
      </combobox.Combobox>
    </label>
  </div>
}

view TermsFields(edit terms: Draft<Terms>) {
  <div class="card stack">
    <h2>"Seats and the line"</h2>
    <div class="fields">
      <Field label="Seats" type="number" value={edit @terms.seats} required/>
      <Field label="Pass limit" type="number" value={edit @terms.pass_limit} required/>
    </div>
    if @terms.pass_limit.value() is some(pass_limit) {
      <p class="alert primary">{wording.promise(pass_limit)}</p>
    }
    <p class="muted">
      "A higher limit keeps the room fuller. A lower one gets large families in sooner. You can't raise it while anyone is waiting."
    </p>
    <Field label="Largest party" type="number" value={edit @terms.largest_party}/>
    <p class="muted">"Leave it blank for none. A party that's already larger keeps its place."</p>
  </div>
}
