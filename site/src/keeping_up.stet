// Shows what the rest of the club has done meanwhile.
import router
import tab
import ../../src/revisions { Revision }

// The server only follows a query that takes under 250 ms. A large pond's take longer, and the page
// would ask for them every 2 seconds. So a screen that has charts watches a revision instead.
pub view KeepUp() {
  live has_charts = is_at_charts()
  var known: Revision? = none

  task follow_queries {
    run while not @has_charts

    await Server.follow_changes()
  }

  task watch_revision {
    run while @has_charts and tab.visible and not Server.session_ended

    loop {
      // If it doesn't come, the refresh fails too, and the page then says that it's behind.
      latest: Revision? = await Server.revisions.current() catch _ { none }
      if latest != @known { Server.refresh() }
      @known = latest
      await sleep(1s)
    }
  }
}

// KeepUp is in the layout, which isn't told what screen it holds, so this goes by the address. The
// screens with charts are the first one and those under /ponds.
fn is_at_charts() -> Bool {
  first = router.segments().first() else return true
  first == "ponds"
}
