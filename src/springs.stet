// The springs that rangers list.
import calls { Edit, Seen }
import unicode
import server/backend { Tx, User }
import ../share/miles { Mile }
import ./access
import ./spring_list
import ./state { PlaceName, Remark, Spring, State }
import ./trail

pub data Details { name: PlaceName, mile: Mile, directions: Remark = "" }
pub data Listing { key id: Text, details: Details, is_listed: Bool }

pub fn Listing.new(id: Str, spring: Spring) -> Listing {
  Spring { name, mile, directions, is_listed } = spring
  Listing { id, details: Details { name, mile, directions }, is_listed }
}

// Whether these are all of the listed springs, once each, and no others.
pub spec fn are_the_listed(listings: [Listing], db: State) -> Bool {
  (every listing in listings { listing.is_listed and is_faithful(listing, db) })
    and every id: Text {
      if db.springs.row(id)?.is_listed == true {
        any listing in listings { listing.id == id }
      }
    }
    and every j in 0..listings.size {
      every i in 0..j { listings[i].id != listings[j].id }
    }
}

pub spec fn is_faithful(listing: Listing, db: State) -> Bool {
  Details { name, mile, directions } = listing.details
  db.springs.row(listing.id) == Spring { name, mile, directions, is_listed: listing.is_listed }
}

spec fn is_only_change(listing: Listing, before: State, after: State) -> Bool {
  is_faithful(listing, after) and after.springs.differs_only_at(before.springs, listing.id)
}

pub fn listed(db: State) -> List<Listing> {
  claim are_the_listed(result, db)
  claim every i in 1..result.size { result[i - 1].details.mile <= result[i].details.mile }

  // The index has them in order too, but a proof can't tell that it gives each just once.
  var found = db.springs.all().to_list().map(((id, spring)) => Listing(id, spring))
  found.retain(listing => listing.is_listed)
  found.sort_by(listing => listing.details.mile)
  found
}

export query list(_user: User, db: State) -> List<Listing> { listed(db) }

export query unlisted(_user: User, db: State) -> List<Listing> {
  db.springs.all().map(row => Listing(row.key(), row.value())).filter(it => not it.is_listed)
}

export mutation add(user: User, edit db: State, edit tx: Tx, details: Details) -> Text {
  claim if succeeds {
    is_only_change(Listing { id: result, details, is_listed: true }, old db, db)
  }

  access.check_ranger(user)
  id = tx.new_id()
  save(edit db, id, details, is_listed: true)
  id
}

// If any row is refused, none is saved.
export mutation add_many(user: User, edit db: State, edit tx: Tx, pasted: Text) {
  access.check_ranger(user)
  for i, details in spring_list.parse(pasted) {
    save(edit db, tx.new_id(), details, is_listed: true) catch refusal {
      fail calls.invalid("Row {i + 1}: {refusal.message}", field: "pasted")
    }
  }
}

export mutation change(user: User, edit db: State, id: Text, details: Edit<Details>) -> Details {
  claim if succeeds {
    (old db).springs.row(id) is some(spring)
      and details.over(Listing(id, spring).details) == result
      and is_only_change(Listing { id, details: result, is_listed: spring.is_listed }, old db, db)
  }

  saved = Listing(id, access.spring_to_change(db, user, id))
  typed = details.over(saved.details)
  save(edit db, id, typed, saved.is_listed)
  typed
}

export mutation set_listed(user: User, edit db: State, seen: Seen<Listing>, is_listed: Bool) {
  claim if succeeds { db.springs.row(seen.value.id)?.is_listed == is_listed }

  id = seen.value.id
  saved = Listing(id, access.spring_to_change(db, user, id))
  seen.check_unchanged(saved)
  save(edit db, id, saved.details, is_listed)
}

fn save(edit db: State, id: Str, details: Details, is_listed: Bool) {
  Details { name, mile, directions } = details
  if is_listed {
    trail.check_has_mile(db, mile, field: "mile")
    if find_listed(db, details) is some(twin) and twin != id {
      fail calls.invalid("{name} is already listed at mile {mile}.", field: "name")
    }
  }

  db.springs.put(id, Spring { name, mile, directions, is_listed })
}

// If a spring were listed twice, one copy could stay flowing after the other was reported dry.
fn find_listed(db: State, details: Details) -> Text? {
  for row in db.springs.all_with_key(it => it.tenths, details.mile.units) {
    if unicode.name_key(row.value().name) == unicode.name_key(details.name) { return row.key() }
  }

  none
}
