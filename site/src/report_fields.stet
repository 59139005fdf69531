// The fields of a session, for reporting one and for correcting it.
import editing { Draft }
import ../../src/listings { Listing }
import ../../src/sessions { Report }
import ./device_date { today }
import ./layout { Field }

pub view ReportFields(edit report: Draft<Report>, baits: [Listing]) {
  live chosen_bait = baits.first_where(bait => bait.id == @report.bait_id.text())

  // This is read again when its field gets the focus, since the form may be left open overnight.
  var latest_day = today()

  task drop_retired_bait {
    restart on baits

    if @chosen_bait is none and not @report.bait_id.text().is_empty() { @report.bait_id.set("") }
  }

  <div class="field-pair">
    <div>
      <label>
        "Bait"
        <select value={edit @report.bait_id} required>
          <option value="">"Choose a bait"</option>
          for bait in baits { <option value={bait.id}>{bait.details.name}</option> }
        </select>
      </label>
      if @chosen_bait is some(bait) { <small class="muted">{bait.details.note}</small> }
    </div>
    <Field
      label="Day"
      type="date"
      max="{@latest_day}"
      on.focus={@latest_day = today()}
      value={edit @report.day}
      required
    />
  </div>
  <div class="field-pair">
    <Field
      label="Hours"
      inputmode="decimal"
      placeholder="2.5 for 2½ hours"
      value={edit @report.hours}
      required
    />
    <Field
      label="Fish"
      inputmode="numeric"
      placeholder="0 if nothing bit"
      value={edit @report.fish}
      required
    />
  </div>
  <div>
    <label>
      "Note (optional)"
      <textarea
        placeholder="The swim, the weather… Others who fish this pond can read it."
        value={edit @report.note}
      ></textarea>
    </label>
  </div>
}
