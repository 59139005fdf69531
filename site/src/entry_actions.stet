// Correcting and withdrawing a session in the logbook.
import calls
import editing { Draft }
import icons { Icon }
import locale
import widgets/dialog
import widgets/menus
import ../../src/listings
import ../../src/sessions { Entry }
import ./report_fields { ReportFields }

pub view EntryActions(entry: Entry, on.correct) {
  live title = "{entry.bait} at {entry.pond} on {locale.date(entry.report.day)}"
  live decision = calls.deciding_on(entry.report)

  action withdraw() {
    skip if running

    detail = "This is for a session that you reported by mistake. It will no longer count, but others will still see it in the pond's log, marked Withdrawn and without its note. If it's your only one that counts at this pond, you'll no longer see the chart."
    if await dialog.confirm(
      "Withdraw {@title}?",
      detail,
      accept: "Withdraw it",
      is_destructive: true,
    ) {
      await Server.sessions.withdraw(entry.id, @decision.seen)
    }
  }

  <menus.Menu class="ghost icon small" aria-label="Change {@title}">
    view label() { <Icon name={icons.ellipsis}/> }
    <menus.MenuItem on.click={on.correct()}>"Correct"</menus.MenuItem>
    if entry.may_withdraw {
      <menus.MenuItem on.click={withdraw()}>"Withdraw"</menus.MenuItem>
    }
  </menus.Menu>
}

pub view CorrectionDialog(entry: Entry, on.close) {
  live all_baits = Server.listings.list(:bait)
  var draft = Draft.of(entry.report)

  baits =
    (@all_baits else return).filter(bait => not bait.is_retired or bait.id == entry.report.bait_id)

  <dialog.Dialog aria-label="Correct a session" on.close={on.close()}>
    <form
      edits={edit @draft}
      key={entry.id}
      on.submit={
        await Server.sessions.correct(entry.id, form)
        on.close()
      }
    >
      <h2>"Your session at {entry.pond}"</h2>
      <ReportFields report={edit @draft} baits={baits}/>
      <footer>
        <button type="button" on.click={on.close()}>"Cancel"</button>
        <button class="primary">"Save correction"</button>
      </footer>
    </form>
  </dialog.Dialog>
}
