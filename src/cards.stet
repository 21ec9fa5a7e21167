// A card as its holder sees it.
import time
import server/backend { User }
import ./access
import ./state { State }

pub data CardReport { number: Text, name: Text, issued: time.Date }

export query mine(user: User, db: State) -> CardReport {
  folder = access.own_folder(db, user)
  CardReport { number: folder.number, name: folder.card.name, issued: folder.card.issued }
}
