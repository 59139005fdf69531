// What takes the place of a chart that the angler can't see, on a card or a pond's screen.
import icons { Icon }
import ../../src/listings { Listing }

pub view Locked(pond: Listing) {
  <div class="empty locked">
    <Icon name={icons.lock}/>
    <p>
      if pond.is_retired {
        "This pond is retired, and only those who fished it can see its chart."
      } else {
        "Report a session here to see the chart. An empty one counts."
      }
    </p>
  </div>
}
