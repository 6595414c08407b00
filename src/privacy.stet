// Proves that no reply to anyone else depends on a hiker's position, or on whether they have one.
// Nothing calls this code. Add a function for each new export that takes the State.
//
// It leaves out the exports in people.stet and those that manage accounts, and `springs.add_many`
// and `reports.withdraw_all`, whose loops the prover can't follow in two worlds. main.stet claims
// that those never reach a position at all.
import calls { Edit, Seen }
import time { Date }
import server/backend { Now, Tx, User }
import ../share/miles { Mile, Span }
import ../share/walks { Walk }
import ./account
import ./conditions
import ./corrections
import ./obstacles
import ./outlook
import ./positions
import ./reports { Writers }
import ./springs { Listing }
import ./state { DraftId, Finding, Position, Remark, State, Verdict }
import ./strips
import ./trail

// `hiker` saves this position, or has theirs forgotten, and `user` mustn't be able to tell.
pub data Secret { hiker: read User, position: Position?, user: read User }

type Outcome<T, E> = replied(T) | refused(E)

fn outcome<T, E>(call: fn() -> T fails E) -> Outcome<T, E> {
  :replied(call() catch refusal { return :refused(refusal) })
}

// Saving a position leaves no copy or trace of it in any other row, so the proofs below need only
// change that one.
pub fn saving_leaves_no_trace(
  edit db: State,
  hiker: User,
  now: Now,
  change: Edit<Walk?>,
  user: User,
) -> ProofOnly<Bool> fails nothing {
  claim result

  _ = outcome(() => positions.save(hiker, edit db, now, change))
  proof_only(user.id == hiker.id or db.looks_like(old db, user))
}

// ## Queries

// Whether the query has the same reply or refusal with the secret as without it.
fn reads_alike<T: Owned, E: Owned>(
  edit db: State,
  secret: Secret,
  query: fn(User, State) -> T fails E,
) -> ProofOnly<Bool> fails nothing {
  if secret.user.id == secret.hiker.id { return proof_only(true) }
  before = outcome(() => query(secret.user, db))
  db.set_position(secret.hiker, secret.position)
  after = outcome(() => query(secret.user, db))
  proof_only(identical(before, after))
}

pub fn account_my_name(edit db: State, secret: Secret) -> ProofOnly<Bool> {
  claim result

  reads_alike(edit db, secret, (user, it) => account.my_name(user, it))
}

pub fn conditions_all(edit db: State, secret: Secret, now: Now) -> ProofOnly<Bool> {
  claim result

  reads_alike(edit db, secret, (user, it) => conditions.all(user, it, now))
}

pub fn conditions_one(edit db: State, secret: Secret, now: Now, id: Text) -> ProofOnly<Bool> {
  claim result

  reads_alike(edit db, secret, (user, it) => conditions.one(user, it, now, id))
}

pub fn corrections_has_corrected(
  edit db: State,
  secret: Secret,
  id: Text,
  span: Span,
) -> ProofOnly<Bool> {
  claim result

  reads_alike(edit db, secret, (user, it) => corrections.has_corrected(user, it, id, span))
}

pub fn obstacles_one(edit db: State, secret: Secret, now: Now, id: Text) -> ProofOnly<Bool> {
  claim result

  reads_alike(edit db, secret, (user, it) => obstacles.one(user, it, now, id))
}

pub fn obstacles_uncleared(edit db: State, secret: Secret, now: Now) -> ProofOnly<Bool> {
  claim result

  reads_alike(edit db, secret, (user, it) => obstacles.uncleared(user, it, now))
}

pub fn obstacles_tree_near(
  edit db: State,
  secret: Secret,
  now: Now,
  mile: Mile,
) -> ProofOnly<Bool> {
  claim result

  reads_alike(edit db, secret, (user, it) => obstacles.tree_near(user, it, now, mile))
}

pub fn outlook_mine(edit db: State, secret: Secret, now: Now) -> ProofOnly<Bool> {
  claim result

  reads_alike(edit db, secret, (user, it) => outlook.mine(user, it, now))
}

pub fn positions_mine(edit db: State, secret: Secret, now: Now) -> ProofOnly<Bool> {
  claim result

  reads_alike(edit db, secret, (user, it) => positions.mine(user, it, now))
}

pub fn reports_log(
  edit db: State,
  secret: Secret,
  now: Now,
  writers: Writers,
  cursor: Text,
) -> ProofOnly<Bool> {
  claim result

  reads_alike(edit db, secret, (user, it) => reports.log(user, it, now, writers, cursor))
}

pub fn reports_about_spring(
  edit db: State,
  secret: Secret,
  now: Now,
  id: Text,
  cursor: Text,
) -> ProofOnly<Bool> {
  claim result

  reads_alike(edit db, secret, (user, it) => reports.about_spring(user, it, now, id, cursor))
}

pub fn reports_about_obstacle(
  edit db: State,
  secret: Secret,
  now: Now,
  id: Text,
  cursor: Text,
) -> ProofOnly<Bool> {
  claim result

  reads_alike(edit db, secret, (user, it) => reports.about_obstacle(user, it, now, id, cursor))
}

pub fn reports_count_standing(edit db: State, secret: Secret, id: Text) -> ProofOnly<Bool> {
  claim result

  reads_alike(edit db, secret, (user, it) => reports.count_standing(user, it, id))
}

pub fn reports_has_posted(edit db: State, secret: Secret, draft_id: DraftId) -> ProofOnly<Bool> {
  claim result

  reads_alike(edit db, secret, (user, it) => reports.has_posted(user, it, draft_id))
}

pub fn springs_list(edit db: State, secret: Secret) -> ProofOnly<Bool> {
  claim result

  reads_alike(edit db, secret, (user, it) => springs.list(user, it))
}

pub fn springs_unlisted(edit db: State, secret: Secret) -> ProofOnly<Bool> {
  claim result

  reads_alike(edit db, secret, (user, it) => springs.unlisted(user, it))
}

pub fn strips_whole_trail(edit db: State, secret: Secret, now: Now) -> ProofOnly<Bool> {
  claim result

  reads_alike(edit db, secret, (user, it) => strips.whole_trail(user, it, now))
}

pub fn trail_details(edit db: State, secret: Secret) -> ProofOnly<Bool> {
  claim result

  reads_alike(edit db, secret, (user, it) => trail.details(user, it))
}

pub fn trail_today(edit db: State, secret: Secret, now: Now) -> ProofOnly<Bool> {
  claim result

  reads_alike(edit db, secret, (user, it) => trail.today(user, it, now))
}

pub fn trail_today_if_set_up(edit db: State, secret: Secret, now: Now) -> ProofOnly<Bool> {
  claim result

  reads_alike(edit db, secret, (user, it) => trail.today_if_set_up(user, it, now))
}

// ## Mutations

pub data World { db: State, tx: Tx }

// Whether the mutation has the same reply or refusal with the secret as without it, and saves the
// same, so that no later call can tell either.
fn writes_alike<T: Owned, E: Owned>(
  edit world: World,
  secret: Secret,
  mutation: fn(User, edit World) -> T fails E,
) -> ProofOnly<Bool> fails nothing {
  if secret.user.id == secret.hiker.id { return proof_only(true) }
  var other = copy world

  // allow(lost-edit): this world is only for comparing.
  without_it = outcome(() => mutation(secret.user, edit other))
  world.db.set_position(secret.hiker, secret.position)
  with_it = outcome(() => mutation(secret.user, edit world))
  proof_only(identical(without_it, with_it) and world.db.looks_like(other.db, secret.user))
}

pub fn corrections_correct_mile(
  edit world: World,
  secret: Secret,
  id: Text,
  span: Span,
) -> ProofOnly<Bool> {
  claim result

  writes_alike(
    edit world,
    secret,
    (user, it) => corrections.correct_mile(user, edit it.db, edit it.tx, id, span),
  )
}

pub fn obstacles_follow_up(
  edit world: World,
  secret: Secret,
  id: Text,
  verdict: Verdict,
  seen_on: Date,
  remark: Remark,
  draft_id: DraftId?,
) -> ProofOnly<Bool> {
  claim result

  writes_alike(
    edit world,
    secret,
    (user, it) => obstacles.follow_up(
      user,
      edit it.db,
      edit it.tx,
      id,
      verdict,
      seen_on,
      remark,
      draft_id,
    ),
  )
}

pub fn positions_save(
  edit world: World,
  secret: Secret,
  now: Now,
  change: Edit<Walk?>,
) -> ProofOnly<Bool> {
  claim result

  writes_alike(edit world, secret, (user, it) => positions.save(user, edit it.db, now, change))
}

pub fn reports_post(
  edit world: World,
  secret: Secret,
  finding: Finding,
  seen_on: Date,
  remark: Remark,
  draft_id: DraftId?,
) -> ProofOnly<Bool> {
  claim result

  writes_alike(
    edit world,
    secret,
    (user, it) => reports.post(user, edit it.db, edit it.tx, finding, seen_on, remark, draft_id),
  )
}

pub fn reports_withdraw(edit world: World, secret: Secret, id: Text) -> ProofOnly<Bool> {
  claim result

  writes_alike(edit world, secret, (user, it) => reports.withdraw(user, edit it.db, id))
}

pub fn springs_add(edit world: World, secret: Secret, details: springs.Details) -> ProofOnly<Bool> {
  claim result

  writes_alike(edit world, secret, (user, it) => springs.add(user, edit it.db, edit it.tx, details))
}

pub fn springs_change(
  edit world: World,
  secret: Secret,
  id: Text,
  change: Edit<springs.Details>,
) -> ProofOnly<Bool> {
  claim result

  writes_alike(edit world, secret, (user, it) => springs.change(user, edit it.db, id, change))
}

pub fn springs_set_listed(
  edit world: World,
  secret: Secret,
  seen: Seen<Listing>,
  is_listed: Bool,
) -> ProofOnly<Bool> {
  claim result

  writes_alike(
    edit world,
    secret,
    (user, it) => springs.set_listed(user, edit it.db, seen, is_listed),
  )
}

pub fn trail_describe(
  edit world: World,
  secret: Secret,
  change: Edit<trail.Details?>,
) -> ProofOnly<Bool> {
  claim result

  writes_alike(edit world, secret, (user, it) => trail.describe(user, edit it.db, change))
}
