import browser
import icons { Icon }
import widgets/toasts

// Puts text on the clipboard, and says how that went. `what` names it, as in "Link".
pub fn copy_text(text: Str, what: Str) {
  if await Clipboard.write(text) {
    toasts.show("{what} copied.", kind: :success)
  } else {
    toasts.show("This browser wouldn't copy it. Select it and copy it by hand.", kind: :error)
  }
}

// The buttons that copy and download a text.
pub view TakeAway(title: Str, text: Str, file_name: Str) {
  <button class="small ghost" aria-label="Copy {title}" on.click={await copy_text(text, title)}>
    <Icon name={icons.clipboard}/>"Copy"
  </button>
  <button
    class="small ghost icon"
    aria-label="Download {title}"
    title="Download"
    on.click={Files.download(File([text, "\n"], file_name))}
  >
    <Icon name={icons.download}/>
  </button>
}
