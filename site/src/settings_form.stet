// The form in which the moderator names the space and chooses the family's time zone.
import editing { Draft }
import locale
import text_search
import widgets/combobox
import widgets/toasts
import ../../src/family { Settings }
import ./layout { Field }

fn option(time_zone: Str) -> combobox.Option {
  combobox.Option { value: time_zone, label: time_zone.replace("_", " ") }
}

pub view SettingsForm(settings: Settings, time_zones: List<Text>) {
  var draft = Draft.of(settings)
  var typed = ""
  live offered =
    time_zones.map(name => option(name)).filter(it => text_search.contains(it.label, @typed))

  <form
    class="card"
    edits={edit @draft}
    key={1}
    on.submit={
      await Server.family.change_settings(form)
      toasts.show("The settings have been saved.", kind: :success)
    }
  >
    <h2>"Settings"</h2>
    <Field
      label="What you call this space"
      value={edit @draft.name}
      placeholder="Mom's care"
      required
    />
    <label>
      "Time zone"
      <combobox.SelectField
        aria-label="Time zone"
        value={edit @draft.time_zone}
        options={@offered}
        saved={settings.time_zone.map(name => option(name))}
        on.search={@typed = value}
        required
      />
      <small>"New deadlines, and each month's time-outs, go by midnight here."</small>
    </label>
    <footer>
      <button>"Save settings"</button>
      if locale.zone_name() is some(own)
          and own != @draft.time_zone.text()
          and time_zones.has(own) {
        <button type="button" class="ghost" on.click={@draft.time_zone.set(own)}>
          "Use {own}"
        </button>
      }
    </footer>
  </form>
}
