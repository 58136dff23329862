// Every entry needs a reason, so nearly every button on a permit opens one of these dialogs.
import widgets/dialog
import widgets/toasts
import ../../src/model/texts { Reason }

// This is global, since a dialog can be drawn anywhere under the screen that sets it. Only
// `CloseAllFormDialogs` sets it, and every `FormDialog` watches it.
var must_all_close = false

// Every FormDialog on the page closes itself for as long as this is drawn.
pub view CloseAllFormDialogs() {
  task set_while_drawn {
    @must_all_close = true
    on_exit(() => { @must_all_close = false })
    await until false
  }
}

// `done` is shown once `on.confirm` has saved the entry. `children` says what will follow from it.
pub view ReasonDialog(
  title: Str,
  accept: Str,
  done: Str,
  label: Str = "Reason",
  usual_reason: Str = "",
  children: view(),
  on.confirm: Reason,
  on.close,
) {
  fn confirm(reason: Reason) {
    message = Text(done)
    await on.confirm(reason)
    toasts.show(message, kind: :success)
    on.close()
  }

  <FormDialog title={title} on.close={on.close()}>
    // allow(unchecked-edit): the only default is the usual wording for a new entry.
    <form key={title} on.submit={await confirm(form)}>
      children()
      <ReasonField label={label} usual_reason={usual_reason} autofocus/>
      <FormButtons accept={accept} on.cancel={on.close()}/>
    </form>
  </FormDialog>
}

// A click outside doesn't close it, so that a long reason isn't lost by a slip.
pub view FormDialog(title: Str, children: view(), on.close) {
  task close_with_the_rest {
    run while @must_all_close

    // If it closed as the address changed, Stet would keep what was typed, and quote that later.
    await next_draw()
    on.close()
  }

  <dialog.AlertDialog class="form-dialog" aria-label={title} on.close={on.close()}>
    <h2>{title}</h2>
    children()
  </dialog.AlertDialog>
}

pub view ReasonField(label: Str, usual_reason: Str = "", ...textarea) {
  <div>
    <label>
      {label} <textarea name="reason" rows="3" required value={usual_reason} ...></textarea>
    </label>
  </div>
}

pub view FormButtons(accept: Str, on.cancel) {
  <small class="muted">
    "This goes in the permanent history under your name. Staff and the contractor can read it."
  </small>
  <footer>
    <button type="button" on.click={on.cancel()}>"Cancel"</button>
    // Stet drops the rest of a double click after a save, but not after the form's own refusal.
    <button class="primary" on.click={if event.click_count > 1 { event.prevent_default() }}>
      {accept}
    </button>
  </footer>
}
