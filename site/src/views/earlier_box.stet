// The box for an earlier review's file, beside the four lists.
import icons { Icon }
import uploads
import widgets/toasts
import ../draft
import ../review_file
import ../wording

fn take_files(files: [File]) {
  if files is [file] {
    review_file.add_earlier(file)
  } else if files.size > 1 {
    toasts.show("Only one earlier review can be followed up. Add the latest.", kind: :error)
  }
}

pub view EarlierBox() {
  <uploads.DropZone class="earlier-box" id="box-earlier" on.files={take_files(value)}>
    <div>
      <h3>"Last quarter's review"</h3>
      if draft.earlier is some(earlier) {
        <p>{wording.name_earlier(earlier)}</p>
      } else {
        <p class="muted">
          "Its saved file, once it's signed. Optional, but it checks your removals and shows your reasons."
        </p>
      }
    </div>
    if draft.earlier is none {
      <uploads.FileButton accept=".json" multiple={false} on.files={take_files(value)}>
        <Icon name={icons.upload}/>"Add its file"
      </uploads.FileButton>
    } else {
      <button on.click={draft.set_earlier(none)}><Icon name={icons.x}/>"Take it off"</button>
    }
  </uploads.DropZone>
}
