// Keeping a copy of the register, and putting another in its place.
import browser
import icons { Icon }
import json
import router
import uploads
import widgets/dialog
import widgets/menus
import widgets/toasts
import ../rules/register { Register }
import ../state { Saved }

fn download() {
  Files.download(File([state.backup_text()], "hand-me-downs-{state.today}.json"))
}

action switch_to(saved: Saved, accept: Text) {
  skip if running

  menus.close_popover()
  state.catch_up()
  if state.has_work_to_lose {
    detail = "Its children, clothes and handovers will be gone from this browser. Download a backup first if you may want them."
    if not await dialog.confirm(
      "Replace this register?",
      detail: detail,
      accept: accept,
      is_destructive: true,
    ) {
      return
    }
  }

  state.replace_with(saved)
  router.push("/")
}

fn start_empty() { switch_to(Saved { register: Register() }, "Start over") }

action restore(file: File) {
  queue if running

  if await Files.read_text(file) is some(text) and json.try_decode<Saved>(text) is some(saved) {
    switch_to(saved, "Restore")
  } else {
    toasts.show("That file isn’t a backup from this page. Nothing was changed.", kind: :error)
  }
}

pub view BackupMenu() {
  <menus.Popover class="ghost icon" aria-label="Backups" data-tip="Backups" popup_label="Backups">
    view label() { <Icon name={icons.archive}/> }
    <div class="backups stack">
      <p class="muted">
        "The register is kept only in this browser. A backup also moves it to another device."
      </p>
      <button on.click={download()}><Icon name={icons.download}/>"Download a backup"</button>
      <uploads.FileButton
        accept=".json,application/json"
        multiple={false}
        on.files={for file in value { restore(file) }}
      >
        <Icon name={icons.upload}/>"Restore a backup"
      </uploads.FileButton>
      <button class="ghost" on.click={start_empty()}>"Start an empty register"</button>
      <button class="ghost" on.click={switch_to(state.example(), "Show the example")}>
        "Show the example family"
      </button>
    </div>
  </menus.Popover>
}

// Says so whenever the family on the page isn't the reader's own.
pub view Notice() {
  if state.is_unreadable {
    <div class="notice spread screen-only" role="alert">
      "The register in this browser couldn’t be read, so this is the example family."
      <button class="small" on.click={download()}>"Download what was saved"</button>
    </div>
  } else if state.is_example {
    <div class="notice spread screen-only">
      "This family is made up, so try anything."
      <button class="small primary" on.click={start_empty()}>"Start your own"</button>
    </div>
  }
}
