// Writes and sends the mail that tells a patron what has happened to their party.
import error
import smtp
import zone
import server/jobs { Queue }
import server/mail
import ../share/board { Board }
import ../share/line { Line }
import ./mail_settings
import ./notices { News, Notice, Outbox }
import ./state { database }
import ./workshop { Listing }

// Sends the notices until the server stops. One that fails is tried again later.
pub fn send_all() {
  Outbox {}.run_calls(database, :one_peer, job => send(job.value))
}

fn send(notice: Notice) {
  workshop = database.state().workshops.get(notice.workshop_id) else return
  patron = database.members().get(notice.patron_id) else return
  if patron.disabled or not notice.is_still_true(workshop, Clock.now()) { return }

  address =
    smtp.Address.parse_international(patron.name) else fail jobs.give_up(error.other("bad address"))
  (mailer, listing) = (mail_settings.mailer(), workshop.listing)
  link: Href = "{mail_settings.site_url()}/workshops/{notice.workshop_id}"
  message = smtp.Mail {
    sender: smtp.Mailbox { name: "Seats Together", address: mailer.sender },
    to: [smtp.Mailbox { name: "", address }],
    subject: "{headline(notice.news)}: {listing.title.words().list().join(" ")}",
    text: "{explanation(notice, workshop.line)}\n\n{listing.title}\n{when(listing, workshop.time_zone)}\n{listing.room}\n\n{link}\n",
  }

  with mail.Transport = mailer.relay { jobs.require_sent(mail.try_send("", message)) }
}

table headline(news: News) -> Str {
  :seated             => "You're in"
  :saving_began       => "We're saving seats for you"
  :saved_seats_cut(_) => "Fewer seats are saved for you"
  :removed            => "You're off the list"
  :moved              => "New time or place"
  :canceled           => "Canceled"
  :lost_seats         => "You've lost your seats"
}

fn explanation(notice: Notice, line: Line) -> Text {
  match notice.news {
    :seated => "Your whole party has seats. If you can no longer come, please give them up."
    :saving_began => "Nobody can pass your party now. We'll write again if you all get seats."
    :saved_seats_cut(_) => "This workshop now has fewer seats, and {seats_saved(line, notice.patron_id)}. Your party keeps its place."
    :removed => "An organizer has removed your party. If that's a surprise, please ask us."
    :moved => "This workshop's time or place has changed. Your party keeps its ticket."
    :canceled => "We're sorry, but this workshop has been canceled."
    :lost_seats => "Your party wasn't checked in at last call, so it has lost its seats. A party that checks in late, before the end, joins the back of the line."
  }
}

fn seats_saved(line: Line, patron_id: Str) -> Text {
  place = Board(line, patron_id).mine() else panic("the notice is still true")
  saved = place.saved_seats else panic("the notice is still true")
  verb = if saved == 1 { "is" } else { "are" }
  "{saved} of your {place.size.with_noun("seat", "seats")} {verb} saved"
}

fn when(listing: Listing, time_zone: Str) -> Text {
  start = zone.format("%A, %B %-d, %Y, %-I:%M %p", listing.date.at(listing.start_time))
  "{start} to {zone.format("%-I:%M %p", listing.date.at(listing.end_time))} ({time_zone} time)"
}
