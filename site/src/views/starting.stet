// The ways to replace the whole daycare: with an empty one, the example, or a backup.
import uploads { DropZone, FileButton }
import widgets/dialog { Dialog }
import widgets/toasts
import ../rules/backup { read_backup }
import ../rules/daycare { Daycare }
import ../rules/example { empty_daycare, example_daycare }
import ../rules/settings { Settings }
import ../state/forms
import ../state/shown_week
import ../state/store
import ./license_form { SettingsDialog }

fn replace_with(daycare: Daycare) {
  store.change(it => it = copy daycare)
  shown_week.show(store.today)
}

// There's nothing to lose in an example that nobody has touched, so then it doesn't ask.
fn may_replace() -> Bool {
  if store.daycare == example_daycare(store.today) { return true }
  await dialog.confirm(
    "Replace everything that’s here?",
    detail: "Undo can bring it back until you close or reload the page.",
    accept: "Replace it",
    is_destructive: true,
  )
}

pub action start_empty() {
  skip if running

  if await may_replace() { forms.open(:first_license) }
}

// Nothing is replaced until this is saved, so no place is offered against limits that aren't hers.
pub view FirstLicenseForm() {
  var typed = Settings.of(empty_daycare())
  var mistake = ""

  fn save() {
    @mistake = @typed.mistake()
    if not @mistake.is_empty() { return }

    var daycare = empty_daycare()
    @typed.apply_to(edit daycare)
    replace_with(daycare)
    forms.close()
  }

  <SettingsDialog typed={edit @typed} mistake={@mistake} on.save={save()}/>
}

pub action load_example() {
  skip if running

  if await may_replace() { replace_with(example_daycare(store.today)) }
}

pub view Welcome() {
  if store.is_unreadable {
    <p class="alert danger" role="alert">
      "What was saved in this browser can’t be read, so this is the example. If you have a backup, restore it from the menu."
    </p>
  } else if store.daycare.is_example {
    <div class="welcome">
      <p>
        <b>"This is an example daycare."</b>
        " Paint someone’s hours, or roll the week forward, and see when each waiting family could start."
      </p>
      <button class="small" on.click={start_empty()}>"Start your own"</button>
    </div>
  }
}

pub view RestoreForm() {
  var is_refused = false

  action restore(file: File) {
    queue if running

    text = await Files.read_text(file)
    daycare = read_backup(text else "") else {
      @is_refused = true
      return
    }

    replace_with(daycare)
    toasts.show("The backup was restored.", kind: :success)
    forms.close()
  }

  <Dialog aria-label="Restore a backup" on.close={forms.close()}>
    <DropZone class="stack" on.files={for file in value { restore(file) }}>
      <h2>"Restore a backup"</h2>
      <p>"This replaces everything that’s here with a file that you saved from this page."</p>
      if @is_refused {
        <p class="alert danger" role="alert">"That file isn’t a backup from this page."</p>
      }
      <div class="row">
        <FileButton class="primary" multiple={false} on.files={for file in value { restore(file) }}>
          "Choose the file"
        </FileButton>
        <button type="button" on.click={forms.close()}>"Cancel"</button>
      </div>
    </DropZone>
  </Dialog>
}
