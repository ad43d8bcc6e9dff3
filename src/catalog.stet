// What anyone can read about the workshops.
import server/backend { Now, User }
import ../share/board { Board }
import ../share/stage { Stage }
import ./access
import ./state { State }
import ./workshop { Listing, Workshop }
import ./events { Event }

// A workshop as the page gets it.
pub data Poster { key id: Text, listing: Listing, time_zone: Text, stage: Stage, board: Board }

pub fn Poster.new(id: Str, workshop: Workshop, viewer_id: Str?, now: Moment) -> Poster {
  Poster {
    id,
    listing: workshop.listing,
    time_zone: workshop.time_zone,
    stage: workshop.stage(now),
    board: Board(workshop.line, viewer_id),
  }
}

export query upcoming(user: User?, db: State, now: Now) -> List<Poster> by anyone {
  access.upcoming_workshops(db, now).map(((id, workshop)) => Poster(id, workshop, user?.id, now))
}

export query one(user: User?, db: State, now: Now, id: Text) -> Poster by anyone {
  Poster(id, access.workshop(db, id), user?.id, now)
}

pub data HistoryItem { key id: Text, at: Moment, event: Event }

// `next` is what to pass as `before` for the following page, if there is one.
pub data History { items: List<HistoryItem>, next: Text? }

const history_page_size = 8

export query history(db: State, id: Text, before: Text) -> History by anyone {
  page = access.history(db, id, before, history_page_size)
  History {
    items: page.items.map(((entry_id, entry)) => HistoryItem {
      id: entry_id,
      at: entry.at,
      event: entry.event,
    }),
    next: page.next,
  }
}
