// What the server saves, and the rules that it follows. Rows are held in memory, and each change is
// synced to a log on disk before the reply is sent.
import unicode
import server/members
import server/saved_state
import server/store
import ./roles { Role }

// A form shows the message that follows each `where`.
pub type UserName = Text
  where not it.is_blank() and it.char_count() <= 100, "Enter a name of up to 100 characters."

pub type ListingName = Text
  where not it.is_blank() and it.char_count() <= 60, "Enter a name of up to 60 characters."

pub type Note = Text where it.char_count() <= 300, "Keep the note to 300 characters."

pub type Kind = pond | bait

// A pond or a bait on the club's lists. One that's retired takes no new sessions.
pub data Listing { kind: Kind, name: ListingName, note: Note, is_retired: Bool = false }

pub data ListingIndexes { name: store.Index<Text> }

pub ListingIndexes is store.Indexes<Text, Listing> {
  fn add_keys(edit self, _id: Text, listing: Listing) {
    @name.add_unique(name_key(listing.kind, listing.name))
  }
}

// If "Bread" and "bread" were both listed, one bait's hours would be split between two bars.
pub fn name_key(kind: Kind, name: Str) -> Text { "{kind.name} {unicode.name_key(name)}" }

pub type State {
  // By user id. Show these to others, and not email addresses.
  pub names: store.Table<Text, UserName> = store.Table(),
  // by id
  pub listings: store.Table<Text, Listing, store.InMemory, ListingIndexes> = store.Table(),
}

pub State is store.Tables

pub const database = saved_state.Database<State>.new()

// Users sign in with an email address that they've shown is theirs. Their session is in a cookie.
pub const store_options: saved_state.Options = saved_state.Options {
  members: members.Options {
    token_transport: :cookie,
    names: :confirmed_emails,
    // So that an admin who leaves can be removed by another. Any admin can then demote or disable
    // the rest.
    top_role: Role.admin.rank(),
  },
}

pub State is saved_state.Stored {
  keeps_members = true
  keeps_jobs = true
  staff_role = Role.secretary.rank()  // The lowest rank for an export that takes `Staff`.

  // This runs after every change, whichever mutation, job or sign-up made it. If a rule is broken,
  // nothing is saved. `stet prove` shows that no mutation breaks those that say `proved require`.
  fn rules(before: State, after: State, edit tx: saved_state.Tx) {
    State { names, listings } = after
    is_secretary = tx.role >= Role.secretary.rank()

    only_own_name = names.all_changes(before.names, (member_id, _, _) => member_id == tx.user_id)
    tx.guard_rule("only a secretary can set someone else's name", only_own_name or is_secretary)

    kept_secretary = tx.keeps_rule(
      "only a secretary can change the lists of ponds and baits",
      listings.all_changes(before.listings, (_, _, _) => is_secretary),
    )
    proved require kept_secretary

    stays_listed = listings.all_changes(before.listings, (_, old_listing, new_listing) => {
      old_listing is none or new_listing?.kind == old_listing?.kind
    })

    kept_listed = tx.keeps_rule("a pond or a bait is never deleted", stays_listed)
    proved require kept_listed
  }
}
