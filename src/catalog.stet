// What anyone can read about the workshops.
import server/backend { Now }
import ./access
import ./state { State }
import ./workshop { Listing, Stage }

pub data Summary { key id: Text, listing: Listing, stage: Stage }

export query upcoming(db: State, now: Now) -> List<Summary> by anyone {
  access.upcoming_workshops(db, now).map(((id, workshop)) => {
    Summary { id, listing: workshop.listing, stage: workshop.stage(now) }
  })
}
