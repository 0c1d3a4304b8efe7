// The frame of a form in a dialog: its fields, any refusal, and then Save and Cancel.
import widgets/dialog

// `refusal` is why the last Save didn't work, and it goes as soon as anything is typed.
pub view FormDialog(
  label: Str,
  edit refusal: Text?,
  children: view(),
  more_buttons: view(),
  on.save,
  on.close,
) {
  <dialog.AlertDialog aria-label={label} on.close={on.close()}>
    <form class="stack" on.submit={on.save()} on.input={@refusal = none}>
      children()
      if @refusal is some(message) { <p class="alert danger" role="alert">{message}</p> }
      <footer>
        <button class="primary">"Save"</button>
        <button type="button" on.click={on.close()}>"Cancel"</button>
        more_buttons()
      </footer>
    </form>
  </dialog.AlertDialog>
}
