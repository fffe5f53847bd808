// The dialog that each of the page's forms opens in.
import form_state
import widgets/dialog

// `form_id` is the id of the form inside it.
pub view FormDialog(form_id: Str, on.close, children: view(), ...dialog) {
  live has_changes = form_state.is_dirty(form_id)

  // Escape is easily pressed by mistake, and a form may have taken a while to fill in.
  fn escape() {
    if not @has_changes
        or await dialog.confirm(
          "Discard what you've entered?",
          accept: "Discard",
          decline: "Keep writing",
          is_destructive: true,
        ) {
      await on.close()
    }
  }

  <dialog.AlertDialog on.close={await escape()} ...>children()</dialog.AlertDialog>
}
