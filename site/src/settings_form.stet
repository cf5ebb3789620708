// The form in which the moderator names the space and chooses the family's time zone.
import editing { Draft }
import locale
import widgets/toasts
import ../../src/family { Settings }
import ./layout { Field }

pub view SettingsForm(settings: Settings, time_zones: List<Text>) {
  var draft = Draft.of(settings)

  <form
    class="card"
    edits={edit @draft}
    key={1}
    on.submit={
      await Server.family.change_settings(form)
      toasts.show("The settings have been saved.", kind: :success)
    }
  >
    <h2>"Settings"</h2>
    <Field
      label="What you call this space"
      value={edit @draft.name}
      placeholder="Mom's care"
      required
    />
    <label>
      "Time zone"
      <select value={edit @draft.time_zone}>
        for name in time_zones {
          <option value={name}>{name}</option>
        }
      </select>
      <small>"New deadlines, and each month's time-outs, go by midnight here."</small>
    </label>
    <footer>
      <button>"Save settings"</button>
      if locale.zone_name() is some(own)
          and own != @draft.time_zone.text()
          and time_zones.has(own) {
        <button type="button" class="ghost" on.click={@draft.time_zone.set(own)}>
          "Use {own}"
        </button>
      }
    </footer>
  </form>
}
