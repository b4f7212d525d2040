import browser
import icons { Icon }
import json
import widgets/menus { Menu, MenuItem }
import ../rules/calendar { date_of }
import ../state/forms
import ../state/store
import ./starting

pub view Toolbar() {
  <div class="toolbar">
    <button
      class="ghost icon"
      aria-label="Undo"
      data-tip="Undo"
      disabled={not store.can_undo}
      on.click={store.undo()}
    >
      <Icon name={icons.undo_2}/>
    </button>
    <button
      class="ghost icon"
      aria-label="Redo"
      data-tip="Redo"
      disabled={not store.can_redo}
      on.click={store.redo()}
    >
      <Icon name={icons.redo_2}/>
    </button>
    <button on.click={forms.open(:closures)}><Icon name={icons.calendar_off}/>"Closures"</button>
    <button on.click={forms.open(:license)}><Icon name={icons.scroll_text}/>"License"</button>
    <Menu class="ghost icon" aria-label="More">
      view label() { <Icon name={icons.ellipsis}/> }
      <MenuItem on.click={download_backup()}>"Save a backup"</MenuItem>
      <MenuItem on.click={forms.open(:restore)}>"Restore a backup"</MenuItem>
      <MenuItem on.click={starting.load_example()}>"Load the example"</MenuItem>
      <MenuItem on.click={starting.start_empty()}>"Start over"</MenuItem>
    </Menu>
  </div>
}

fn download_backup() {
  Files.download(File([json.encode(store.daycare)], "daycare-{date_of(store.today)}.json"))
}
