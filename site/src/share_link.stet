// A link into a wedding, with a button that copies it.
import browser { window }
import icons { Icon }
import widgets/toasts

pub view ShareLink(label: Str, code: Str, children: view()) {
  var origin = ""
  live link = "{@origin}/join/{code}"

  // Only a browser knows the address that it reached this site by.
  task find_origin { @origin = window.origin }

  <div class="share-link">
    <input readonly aria-label={label} value={@link}/>
    <button
      aria-label="Copy {label.lower_ascii()}"
      on.click={
        if await Clipboard.write(@link) {
          toasts.show("The link has been copied.", kind: :success)
        } else {
          toasts.show("Your browser didn't allow that. Select the link and copy it.", kind: :error)
        }
      }
    >
      <Icon name={icons.link}/>
      "Copy"
    </button>
    children()
  </div>
}
