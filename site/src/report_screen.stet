// Where an angler reports a session. A link can choose the pond for them.
import editing { Draft }
import router
import widgets/toasts
import ../../src/listings { Listing }
import ../../src/sessions { Report }
import ./device_date { today }
import ./layout { ClubLayout }
import ./report_fields { ReportFields }

view ReportScreen(pond: Text = "") at "/report" in ClubLayout {
  live all_ponds = await Server.listings.list(:pond)
  live all_baits = await Server.listings.list(:bait)
  live ponds = @all_ponds.filter(listing => not listing.is_retired)
  live baits = @all_baits.filter(listing => not listing.is_retired)

  <title>"Report a session"</title>
  <main class="flow narrow">
    <header>
      <hgroup>
        <h1>"Report a session"</h1>
        <p>
          "An empty trip tells the club as much as a full net. If you changed bait, report the hours on each one separately."
        </p>
      </hgroup>
    </header>
    if @ponds.is_empty() or @baits.is_empty() {
      <p class="empty">"A secretary has to list a pond and a bait first."</p>
    } else {
      <ReportForm ponds={@ponds} baits={@baits} chosen_pond={pond}/>
    }
  </main>
}

view ReportForm(ponds: [Listing], baits: [Listing], chosen_pond: Str) {
  var opened_on = today()
  var draft = Draft<Report>.blank().preset((edit new) => new.day.set(@opened_on))

  action report_at(pond_id: Text, report: Report) {
    skip if running

    await Server.sessions.add(pond_id, report)
    toasts.show(thanks_for(report), kind: :success)
    router.push("/ponds/{pond_id}")
  }

  <form class="card" edits={edit @draft} key={1} on.submit={report_at(form)}>
    <div>
      <label>
        "Pond"
        <select name="pond_id" value={chosen_pond} required>
          <option value="">"Choose a pond"</option>
          for pond in ponds { <option value={pond.id}>{pond.details.name}</option> }
        </select>
      </label>
    </div>
    <ReportFields report={edit @draft} baits={baits}/>
    <footer><button class="primary">"Save session"</button></footer>
  </form>
}

fn thanks_for(report: Report) -> Str {
  if report.fish == 0 { "Saved. Your empty hours count too." } else { "Saved. Tight lines!" }
}
