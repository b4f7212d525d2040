// The form for the license's limits, the opening hours and the planning period.
import ../rules/license { Limits }
import ../rules/settings { Settings }
import ../state/forms
import ../state/store
import ./form_parts { BlockFields, FormDialog }

pub view LicenseForm() {
  var opened = Settings.of(store.daycare)
  var typed = Settings.of(store.daycare)
  var mistake = ""

  fn save() {
    // The form takes in the other tab's changes, so that a mistake is about numbers that she sees.
    current = Settings.of(store.daycare)
    entered = @typed.merged(@opened, current)
    @opened = current
    @typed = entered
    @mistake = entered.mistake()
    if not @mistake.is_empty() { return }

    store.change(it => entered.apply_to(edit it))
    forms.close()
  }

  <SettingsDialog typed={edit @typed} mistake={@mistake} on.save={save()}/>
}

pub view SettingsDialog(edit typed: Settings, mistake: Str, on.save) {
  <FormDialog title="Your license" mistake={mistake} on.save={on.save()}>
    <p class="hint">
      "Copy these from your own license, since the rules differ from place to place."
    </p>
    <div class="pair">
      <label>
        "Infants are under (months)"
        <input inputmode="numeric" required value={edit @typed.license.infant_months}/>
      </label>
      <label>
        "Plan ahead (months)"
        <input inputmode="numeric" required value={edit @typed.planning_months}/>
      </label>
    </div>
    <LimitFields staff="alone" limits={edit @typed.license.alone}/>
    <LimitFields staff="with a helper" limits={edit @typed.license.with_helper}/>
    <BlockFields legend="When you’re open" block={edit @typed.open}/>
  </FormDialog>
}

view LimitFields(staff: Str, edit limits: Limits) {
  <div class="pair">
    <label>
      "All children, {staff}" <input inputmode="numeric" required value={edit @limits.children}/>
    </label>
    <label>
      "Infants, {staff}" <input inputmode="numeric" required value={edit @limits.infants}/>
    </label>
  </div>
}
