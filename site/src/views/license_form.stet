// The form for the license's limits, the opening hours and the planning period.
import ../rules/daycare { OpeningHours }
import ../rules/license { Limits }
import ../state/forms
import ../state/store
import ./form_parts { BlockFields, FormDialog, opening_block }

pub view LicenseForm() {
  var terms = store.daycare.license
  var block = opening_block()
  var planning_months = store.daycare.planning_months
  var mistake = ""

  fn save() {
    @mistake = @terms.mistake() else @block.mistake()
    if not @mistake.is_empty() { return }

    open = OpeningHours { weekdays: @block.weekdays, from: @block.from, to: @block.to }
    (entered, months) = (@terms, @planning_months)
    store.change(it => {
      it.license = copy entered
      it.open = copy open
      it.planning_months = months
    })

    forms.close()
  }

  <FormDialog title="Your license" mistake={@mistake} on.save={save()}>
    <p class="hint">
      "Copy these from your own license, since the rules differ from place to place."
    </p>
    <div class="pair">
      <label>
        "Infants are under (months)"
        <input inputmode="numeric" required value={edit @terms.infant_months}/>
      </label>
      <label>
        "Plan ahead (months)" <input inputmode="numeric" required value={edit @planning_months}/>
      </label>
    </div>
    <LimitFields staff="alone" limits={edit @terms.alone}/>
    <LimitFields staff="with a helper" limits={edit @terms.with_helper}/>
    <BlockFields legend="When you’re open" block={edit @block}/>
  </FormDialog>
}

view LimitFields(staff: Str, edit limits: Limits) {
  <div class="pair">
    <label>
      "All children, {staff}" <input inputmode="numeric" required value={edit @limits.children}/>
    </label>
    <label>
      "Infants, {staff}" <input inputmode="numeric" required value={edit @limits.infants}/>
    </label>
  </div>
}
