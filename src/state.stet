// What the server saves, and the rules that every change has to follow.
import server/members
import server/saved_state
import server/store
import ../share/miles { Mile, Miles }
import ./roles { Role, is_ranger }

// A form shows the message that follows each `where`.
pub type UserName = Text
  where not it.is_blank() and it.char_count() <= 100, "Enter a name of up to 100 characters."

pub type PlaceName = Text
  where not it.is_blank() and it.char_count() <= 60, "Enter a name of up to 60 characters."

pub type Remark = Text where it.char_count() <= 500, "Keep this to 500 characters."
pub type TrailLength = Miles where 1 <= it <= 9_999.9, "Enter a length from 1 to 9999.9 miles."
pub type FreshDays = Int where 1 <= it <= 60, "Choose from 1 to 60 days."

pub data Trail {
  name: PlaceName,
  south_end: PlaceName,
  north_end: PlaceName,
  length: TrailLength,
  fresh_days: FreshDays,  // A report that's older than this is stale.
  time_zone: Text,
}

// A spring is unlisted rather than removed, so that its reports still make sense.
pub data Spring { name: PlaceName, mile: Mile, directions: Remark, is_listed: Bool = true }

// This has the listed springs, by their miles in tenths.
pub data SpringIndexes { tenths: store.Index<Int> }

pub SpringIndexes is store.Indexes<Text, Spring> {
  fn add_keys(edit self, _id: Text, spring: Spring) {
    if spring.is_listed { @tenths.add(spring.mile.units) }
  }
}

pub type State {
  // By user id. Show these to others, and not email addresses.
  pub names: store.Table<Text, UserName> = store.Table(),
  pub trail: Trail? = none,  // This is none until a ranger has described it.
  pub springs: store.Table<Text, Spring, store.InMemory, SpringIndexes> = store.Table(),
}

pub State is store.Tables

pub const database = saved_state.Database<State>.new()

// Users sign in with an email address that they've shown is theirs. Their session is in a cookie.
pub const store_options: saved_state.Options = saved_state.Options {
  members: members.Options {
    token_transport: :cookie,
    names: :confirmed_emails,
    top_role: Role.admin.rank(),  // An admin who leaves can then be removed by another.
  },
}

pub State is saved_state.Stored {
  keeps_members = true
  keeps_jobs = true
  staff_role = Role.ranger.rank()  // The lowest rank for an export that takes `Staff`.

  // This runs after every change, and nothing is saved if a rule is broken. state.tests breaks each
  // one on purpose.
  fn rules(before: State, after: State, edit tx: saved_state.Tx) {
    State { names, trail, springs } = after
    by_ranger = is_ranger(tx.role)

    only_own_name = names.all_changes(before.names, (member_id, _, _) => member_id == tx.user_id)
    tx.guard_rule("only a ranger can set someone else's name", only_own_name or by_ranger)

    kept_trail =
      tx.keeps_rule("only a ranger can describe the trail", trail == before.trail or by_ranger)
    proved require kept_trail

    only_rangers = springs.all_changes(before.springs, (_, _, _) => by_ranger)
    kept_springs = tx.keeps_rule("only a ranger can list or change a spring", only_rangers)
    proved require kept_springs

    none_removed = springs.all_changes(before.springs, (_, _, spring) => spring is not none)
    kept_every_spring = tx.keeps_rule("a spring is never erased", none_removed)
    proved require kept_every_spring
  }

  fn invariants(_before: State, after: State, edit checks: saved_state.Checks) {
    length: Miles = after.trail?.length else 0
    checks.guard_rule("nothing is beyond the end of the trail", after.farthest_mile() <= length)
  }
}

// How far north the listed springs reach.
pub fn State.farthest_mile(self) -> Mile {
  @springs.all_by(it => it.tenths).reversed().limit(1).values().first()?.mile else 0
}
