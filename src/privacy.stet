// Proves that a locked pond gives nothing away, even by an order, a count or a refusal. Each
// function asks one query of two States that differ only at such a pond. Nothing calls them.
part proofs/privacy

import server/backend { User }
import ./access { has_unlocked, is_at }
import ./periods { Period }
import ./ponds
import ./revisions
import ./state { State }

type Outcome<T, E> = replied(T) | refused(E)

fn outcome<T, E>(query: fn() -> T fails E) -> Outcome<T, E> {
  :replied(query() catch refusal { return :refused(refusal) })
}

// The sessions at that pond may be any at all, in either State, as long as the user has withdrawn
// any of their own.
spec fn differ_only_at_locked_pond(db: State, other: State, user: User, pond_id: Str) -> Bool {
  db.is_valid()
    and other.is_valid()
    and not has_unlocked(db, user.id, pond_id)
    and not has_unlocked(other, user.id, pond_id)
    and identical(db.names, other.names)
    and identical(db.listings, other.listings)
    and keeps_the_rest(db, other, pond_id)
    and keeps_the_rest(other, db, pond_id)
}

spec fn keeps_the_rest(db: State, other: State, pond_id: Str) -> Bool {
  every id: Text {
    if db.sessions.row(id) is some(stored) and not is_at(stored, pond_id) {
      identical(other.sessions.row(id), some(stored))
    }
  }
}

pub fn one_hides_it(
  db: State,
  other: State,
  user: User,
  locked_id: Str,
  asked_id: Text,
  period: Period,
) -> ProofOnly<Bool> fails nothing {
  proved require differ_only_at_locked_pond(db, other, user, locked_id)
  claim result

  proof sees_the_same(db, other, user, locked_id, asked_id, period)
  first = outcome(() => ponds.one(user, db, asked_id, period))
  second = outcome(() => ponds.one(user, other, asked_id, period))
  proof_only(identical(first, second))
}

pub fn log_hides_it(
  db: State,
  other: State,
  user: User,
  locked_id: Str,
  asked_id: Text,
  period: Period,
) -> ProofOnly<Bool> fails nothing {
  proved require differ_only_at_locked_pond(db, other, user, locked_id)
  claim result

  proof sees_the_same(db, other, user, locked_id, asked_id, period)
  first = outcome(() => ponds.log(user, db, asked_id, period))
  second = outcome(() => ponds.log(user, other, asked_id, period))
  proof_only(identical(first, second))
}

pub fn year_hides_it(
  db: State,
  other: State,
  user: User,
  locked_id: Str,
  asked_id: Text,
  period: Period,
) -> ProofOnly<Bool> fails nothing {
  proved require differ_only_at_locked_pond(db, other, user, locked_id)
  claim result

  proof sees_the_same(db, other, user, locked_id, asked_id, period)
  first = outcome(() => ponds.year(user, db, asked_id, period))
  second = outcome(() => ponds.year(user, other, asked_id, period))
  proof_only(identical(first, second))
}

pub fn elsewhere_hides_it(
  db: State,
  other: State,
  user: User,
  locked_id: Str,
  asked_id: Text,
  period: Period,
) -> ProofOnly<Bool> fails nothing {
  proved require differ_only_at_locked_pond(db, other, user, locked_id)
  claim result

  prove every row in access.listings(db, user, :pond).filter(it => it.0 != asked_id) {
    if ponds.bars_at(db, user, row.0, period) returns bars
        and ponds.bars_at(other, user, row.0, period) returns other_bars {
      identical(bars, other_bars)
    }
  } by {
    same_bars(db, other, user, locked_id, row.0, period)
  }

  first = outcome(() => ponds.elsewhere(user, db, asked_id, period))
  second = outcome(() => ponds.elsewhere(user, other, asked_id, period))
  proof_only(identical(first, second))
}

pub fn cards_hide_it(
  db: State,
  other: State,
  user: User,
  locked_id: Str,
  period: Period,
) -> ProofOnly<Bool> fails nothing {
  proved require differ_only_at_locked_pond(db, other, user, locked_id)
  claim result

  prove every row in access.listings(db, user, :pond) {
    if ponds.card_of(db, user, row.0, row.1, period) returns card
        and ponds.card_of(other, user, row.0, row.1, period) returns other_card {
      identical(card, other_card)
    }
  } by {
    same_card(db, other, user, locked_id, row.0, row.1, period)
  }

  first = outcome(() => ponds.cards(user, db, period))
  second = outcome(() => ponds.cards(user, other, period))
  proof_only(identical(first, second))
}

pub fn revision_hides_it(db: State, other: State, user: User, locked_id: Str) -> ProofOnly<Bool>
    fails nothing {
  proved require differ_only_at_locked_pond(db, other, user, locked_id)
  proved require db.lists_revision == other.lists_revision
  proved require db.pond_revisions.differs_only_at(other.pond_revisions, locked_id)
  claim result

  prove every row in access.listings(db, user, :pond) {
    has_unlocked(db, user.id, row.0) == has_unlocked(other, user.id, row.0)
  } by {
    sees_the_same(db, other, user, locked_id, row.0, Period {})
  }

  first = outcome(() => revisions.current(user, db))
  second = outcome(() => revisions.current(user, other))
  proof_only(identical(first, second))
}
