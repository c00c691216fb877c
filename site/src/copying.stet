import widgets/toasts

// Puts text on the clipboard, and says how that went. `what` names it, as in "Link".
pub fn copy_text(text: Str, what: Str) {
  if await Clipboard.write(text) {
    toasts.show("{what} copied.", kind: :success)
  } else {
    toasts.show("This browser wouldn't copy it. Select it and copy it by hand.", kind: :error)
  }
}
