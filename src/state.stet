// What the server saves, and the rules that it follows. Rows are held in memory, and each change is
// synced to a log on disk before the reply is sent.
part invitation_rules
part name_rules
part revision_counts
part session_rules
part valid_state

import time
import server/members
import server/private_rows { Private }
import server/saved_state
import server/store
import ../share/withdrawing { hours_to_withdraw }
import ./name_text { as_read, is_readable, is_respelling }
import ./periods { Period }
import ./roles { Role }
import ./tally { FishCount, SessionHours }

// A form shows the message that follows each `where`.
pub type UserName = Text
  where not it.is_blank() and it.char_count() <= 100, "Enter a name of up to 100 characters."

pub type ListingName = Text
  where not it.is_blank() and it.char_count() <= 60, "Enter a name of up to 60 characters."

pub type Note = Text where it.char_count() <= 300, "Keep the note to 300 characters."

pub type Kind = pond | bait

// A pond or a bait on the club's lists. One that's retired takes no new sessions.
pub data Listing { kind: Kind, name: ListingName, note: Note, is_retired: Bool = false }

pub type Day = time.Date where it.year >= 1950, "Enter a day in 1950 or later."

// What an angler says about a session.
pub data Report { bait_id: Text, day: Day, hours: SessionHours, fish: FishCount, note: Note = "" }

// A report without its note.
pub data Figures { bait_id: Text, day: Day, hours: SessionHours, fish: FishCount }

pub fn Report.figures(self) -> Figures {
  Figures { bait_id: @bait_id, day: @day, hours: @hours, fish: @fish }
}

// Its angler is the owner of the private row that it's in. One that's withdrawn stays in the log,
// but counts for nothing.
pub data Session {
  pond_id: Text,
  report: Report,
  reported_at: Moment,
  is_corrected: Bool = false,
  is_withdrawn: Bool = false,
  before_corrections: Figures? = none,
} where not is_withdrawn or report.note == ""

// An older release kept no figures when it corrected a session, so its present ones stand for them.
pub fn Session.first_figures(self) -> Figures {
  // The rules and the other claims call this too, so only this one would notice a mistake in it.
  claim if @before_corrections is some(kept) {
    result == kept
  } else {
    result.bait_id == @report.bait_id
      and result.day == @report.day
      and result.hours == @report.hours
      and result.fish == @report.fish
  }

  @before_corrections else @report.figures()
}

// The rules and the revisions have to look at everyone's sessions, and can show them to nobody.
fn opened(stored: Private<Session>) -> read Session {
  stored.read(private_rows.read_as(stored.owner)) else panic("its owner can read it")
}

pub data SessionIndexes {
  angler: store.Index<Text>,
  pond: store.Index<Text>,
  reported: store.Index<(Text, time.Date)>,  // by whom, and on which day in UTC
  unlocks: store.Index<(Text, Text)>,        // for whom, and which pond
}

pub SessionIndexes is store.Indexes<Text, Private<Session>> {
  fn add_keys(edit self, _id: Text, stored: Private<Session>) {
    @angler.add(stored.owner)
    @pond.add(stored.read_for_index(@pond).pond_id)
    @reported.add((stored.owner, time.date(stored.read_for_index(@reported).reported_at)))
    session = stored.read_for_index(@unlocks)
    if not session.is_withdrawn { @unlocks.add((stored.owner, session.pond_id)) }
  }
}

// Who last sent an invitation, and their rank at the time.
pub data Sender { id: Text, rank: Int }

pub type State {
  // By user id. Show these to others, and not email addresses.
  pub names: store.Table<Text, UserName> = store.Table(),
  // By the id of whoever was invited. An earlier release's invitations have none.
  pub senders: store.Table<Text, Sender> = store.Table(),
  // by id
  pub listings: store.Table<Text, Listing> = store.Table(),
  // by id
  pub sessions: store.Table<Text, Private<Session>, store.InMemory, SessionIndexes> = store.Table(),

  // These count changes, so that an open screen can tell when it's out of date. The table is by
  // pond id, and counts the changes to that pond's sessions and to their anglers' names.
  pub pond_revisions: store.Table<Text, Int> = store.Table(),
  pub lists_revision: Int = 0,
}

pub State is store.Tables

pub const database = saved_state.Database<State>.new()

// Users sign in with an email address that they've shown is theirs. Their session is in a cookie.
pub const store_options: saved_state.Options = saved_state.Options {
  members: members.Options {
    token_transport: :cookie,
    names: :confirmed_emails,
    // So that an admin who leaves can be removed by another. Any admin can then demote or disable
    // the rest.
    top_role: Role.admin.rank(),
  },
}

pub State is saved_state.Stored {
  keeps_members = true
  keeps_jobs = true
  staff_role = Role.secretary.rank()  // The lowest rank for an export that takes `Staff`.

  // This is part of every change, so no mutation can forget it.
  fn add_to_change(before: State, edit after: State, edit _tx: saved_state.Tx) {
    count_revisions(before, edit after)
  }

  // This runs after every change, whichever mutation, job or sign-up made it. If a rule is broken,
  // nothing is saved. `stet prove` shows that no mutation breaks those that say `proved require`.
  fn rules(before: State, after: State, edit tx: saved_state.Tx) {
    State { names, senders: _, listings, sessions: _, pond_revisions: _, lists_revision: _ } = after

    is_secretary = tx.role >= Role.secretary.rank()

    only_own_name = names.all_changes(before.names, (member_id, _, _) => member_id == tx.user_id)
    tx.guard_rule("only a secretary can set someone else's name", only_own_name or is_secretary)

    are_free = new_names_are_free(before, after, tx.user_id, tx.role)
    kept_free = tx.keeps_rule("nobody takes another member's name, or an invisible one", are_free)
    proved require kept_free

    // Only a secretary's change can disable or demote anyone.
    still_stand = not is_secretary or senders_still_stand(after, tx)
    tx.guard_rule("no invitation outlasts its sender's standing", still_stand)

    kept_secretary = tx.keeps_rule(
      "only a secretary can change the lists of ponds and baits",
      listings.all_changes(before.listings, (_, _, _) => is_secretary),
    )
    proved require kept_secretary

    are_apart = new_listings_are_free(before, after)
    kept_apart = tx.keeps_rule("a pond's or a bait's new name can be read, as no other", are_apart)
    proved require kept_apart

    stays_listed = listings.all_changes(before.listings, (_, old_listing, new_listing) => {
      old_listing is none or new_listing?.kind == old_listing?.kind
    })

    kept_listed = tx.keeps_rule("a pond or a bait is never deleted", stays_listed)
    proved require kept_listed

    only_own = changes_only_own(before, after, tx.user_id)
    kept_own = tx.keeps_rule("only its angler can report, correct or withdraw a session", only_own)
    proved require kept_own

    in_use = picks_from_lists(before, after)
    kept_in_use = tx.keeps_rule("a session is for a pond and a bait that are in use", in_use)
    proved require kept_in_use

    kept_days = tx.keeps_rule("no session is in the future", days_have_begun(before, after, tx.now))
    proved require kept_days

    stay = stay_at_their_ponds(before, after)
    kept_stay = tx.keeps_rule("a session stays at its pond for good", stay)
    proved require kept_stay

    first_stay = first_figures_stay(before, after)
    kept_first = tx.keeps_rule("what a session was first reported as never changes", first_stay)
    proved require kept_first

    are_final = withdrawals_are_final(before, after)
    kept_final = tx.keeps_rule("a withdrawn session never changes", are_final)
    proved require kept_final

    hours_stay = old_hours_stay(before, after, tx.now)
    kept_hours = tx.keeps_rule("hours too old to withdraw stay on their bait and day", hours_stay)
    proved require kept_hours
    proved require old_hours_stay_in_their_periods(before, after, tx.now)

    within_limit = are_within_daily_limit(before, after)
    kept_limit = tx.keeps_rule("no angler reports too many sessions in one day", within_limit)
    proved require kept_limit
  }

  // A new release tests all the saved rows, with an empty `before`, and doesn't start unless
  // they're valid. From then on, it's proved that every change keeps them so.
  fn invariants(before: State, after: State, edit checks: saved_state.Checks) {
    starts_valid = before.listings.size() > 0 or after.has_valid_rows()
    checks.guard_rule("names are distinct, and sessions have listed ponds and baits", starts_valid)

    // The prover doesn't get `starts_valid` from `have_passed`, so a test covers the line above.
    proved require if before.is_valid() and starts_valid and checks.have_passed() {
      after.is_valid()
    }
  }
}
