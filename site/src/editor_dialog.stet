// The dialog around a form, which asks before Escape or a reload throws away what's been typed.
import router
import widgets/dialog

const question = "Discard your changes?"

pub view EditorDialog(has_changes: Bool, children: view(), on.close, ...dialog) {
  task guard_changes {
    run while has_changes

    await router.ask_before_leaving(question)
  }

  <dialog.AlertDialog
    role="dialog"
    on.close={if not has_changes or await may_discard() { await on.close() }}
    ...
  >
    children()
  </dialog.AlertDialog>
}

fn may_discard() -> Bool {
  await dialog.confirm(question, accept: "Discard", decline: "Keep editing", is_destructive: true)
}
