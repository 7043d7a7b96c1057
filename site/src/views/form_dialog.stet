// The frame that the forms share.
import icons { Icon }
import widgets/dialog

// A click outside doesn't close it, since that would lose what has been typed.
pub view FormDialog(
  title: Str,
  problem: Text?,
  on.submit,
  on.close,
  children: view(),
  buttons: view(),
  submit_label: Str = "Save",
) {
  // On a phone, Enter may send a form whose end is out of sight.
  fn submit() {
    on.submit()
    Window.scroll_into_view("form-problem")
  }

  <dialog.AlertDialog class="form-dialog" role="dialog" aria-label={title} on.close={on.close()}>
    <form on.submit={submit()}>
      <h2>{title}</h2>
      children()
      if problem is some(message) {
        <p id="form-problem" class="alert danger" role="alert">{message}</p>
      }
      <footer>
        buttons()
        <button type="button" on.click={on.close()}>"Cancel"</button>
        <button class="primary">{submit_label}</button>
      </footer>
    </form>
  </dialog.AlertDialog>
}

pub view RemoveButton(on.click) {
  <button type="button" class="ghost remove" on.click={on.click()}>
    <Icon name={icons.trash_2}/>"Remove"
  </button>
}

// A form's `saved` record follows the register, even when another tab changes it. A save has to
// name the one that the form opened with, so that it's refused if it would overwrite that change.
pub helper as_first_shown<T: Copy + Owned>(saved: T?) {
  pub var record: T? = saved
}
