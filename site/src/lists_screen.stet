// Where a secretary keeps the club's lists of ponds and baits.
import ../../src/account
import ../../src/listings { Kind, Listing }
import ./layout { ClubLayout }

view ListsScreen() at "/lists" in ClubLayout {
  live is_secretary = await Server.account.is_secretary()
  live ponds = await Server.listings.list(:pond)
  live baits = await Server.listings.list(:bait)

  <title>"Club lists"</title>
  <main class="flow">
    <header>
      <hgroup>
        <h1>"Club lists"</h1>
        <p>"Anglers choose from these when they report a session."</p>
      </hgroup>
    </header>
    if @is_secretary {
      <div class="columns">
        <ClubList title="Ponds" kind={:pond} listed={@ponds}/>
        <ClubList title="Baits" kind={:bait} listed={@baits}/>
      </div>
    } else {
      <p class="empty">"Only a secretary can change the lists."</p>
    }
  </main>
}

view ClubList(title: Str, kind: Kind, listed: [Listing]) {
  <section>
    <h2>{title}</h2>
    <form
      class="row"
      on.submit={
        _ = await Server.listings.add(kind, form)
        form.reset()
      }
    >
      <div>
        <input name="name" aria-label="New {kind.name}" placeholder="New {kind.name}" required/>
      </div>
      <button>"Add {kind.name}"</button>
    </form>
    if listed.is_empty() { <p class="empty">"Add the club's first {kind.name}."</p> }
    <ul class="list listings">
      for listing in listed { <li><strong>{listing.details.name}</strong></li> }
    </ul>
  </section>
}
