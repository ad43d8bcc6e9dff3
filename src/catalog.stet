// What anyone can read about the workshops.
import server/backend { Now, User }
import ../share/board { Board }
import ./access
import ./state { State }
import ./workshop { Listing, Stage, Workshop }

// A workshop as the page gets it.
pub data Poster { key id: Text, listing: Listing, stage: Stage, board: Board }

pub fn Poster.new(id: Str, workshop: Workshop, viewer_id: Str?, now: Moment) -> Poster {
  Poster {
    id,
    listing: workshop.listing,
    stage: workshop.stage(now),
    board: Board(workshop.line, viewer_id),
  }
}

export query upcoming(user: User?, db: State, now: Now) -> List<Poster> by anyone {
  access.upcoming_workshops(db, now).map(((id, workshop)) => Poster(id, workshop, user?.id, now))
}

export query one(user: User?, db: State, now: Now, id: Text) -> Poster by anyone {
  Poster(id, access.workshop(db, id), user?.id, now)
}
