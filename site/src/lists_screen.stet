// Where a secretary keeps the club's lists of ponds and baits.
import editing { Draft }
import widgets/dialog
import ../../src/account
import ../../src/listings { Kind, Listing }
import ./layout { ClubLayout, Field }

view ListsScreen() at "/lists" in ClubLayout {
  live is_secretary = await Server.account.is_secretary()
  live ponds = await Server.listings.list(:pond)
  live baits = await Server.listings.list(:bait)

  <title>"Club lists"</title>
  <main class="flow">
    <header>
      <hgroup>
        <h1>"Club lists"</h1>
        <p>
          "Anglers choose from these when they report a session. Retiring one keeps its past sessions in the charts."
        </p>
      </hgroup>
    </header>
    if @is_secretary {
      <div class="columns">
        <ClubList title="Ponds" kind={:pond} listed={@ponds}/>
        <ClubList title="Baits" kind={:bait} listed={@baits}/>
      </div>
    } else {
      <p class="empty">"Only a secretary can change the lists."</p>
    }
  </main>
}

view ClubList(title: Str, kind: Kind, listed: [Listing]) {
  <section>
    <h2>{title}</h2>
    <form
      class="row"
      on.submit={
        _ = await Server.listings.add(kind, form)
        form.reset()
      }
    >
      <div>
        <input name="name" aria-label="New {kind.name}" placeholder="New {kind.name}" required/>
      </div>
      <button>"Add {kind.name}"</button>
    </form>
    if listed.is_empty() { <p class="empty">"Add the club's first {kind.name}."</p> }
    <ul class="list listings">
      for listing in listed { <ListingRow listing={listing}/> }
    </ul>
  </section>
}

view ListingRow(listing: Listing) {
  live name = listing.details.name
  live verb = if listing.is_retired { "Restore" } else { "Retire" }
  var is_editing = false

  <li>
    <div class.muted={listing.is_retired}>
      <strong>{@name}</strong>
      <small>{listing.details.note}</small>
    </div>
    if listing.is_retired { <span class="badge">"Retired"</span> }
    <button class="ghost small" aria-label="Edit {@name}" on.click={@is_editing = true}>
      "Edit"
    </button>
    <button
      class="ghost small"
      aria-label="{@verb} {@name}"
      on.click={await Server.listings.set_retired(listing.id, not listing.is_retired)}
    >
      {@verb}
    </button>
    if @is_editing {
      <ListingEditor listing={listing} on.close={@is_editing = false}/>
    }
  </li>
}

view ListingEditor(listing: Listing, on.close) {
  var draft = Draft.of(listing.details)

  <dialog.Dialog aria-label="Name and note" on.close={on.close()}>
    <form
      edits={edit @draft}
      key={listing.id}
      on.submit={
        await Server.listings.update(listing.id, form)
        on.close()
      }
    >
      <h2>{listing.details.name}</h2>
      <Field label="Name" value={edit @draft.name} required autofocus/>
      <div><label>"Note for anglers" <textarea value={edit @draft.note}></textarea></label></div>
      <footer>
        <button type="button" on.click={on.close()}>"Cancel"</button>
        <button class="primary">"Save"</button>
      </footer>
    </form>
  </dialog.Dialog>
}
