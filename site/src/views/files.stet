// Saves all the work to a file, and opens one.
import browser
import icons { Icon }
import uploads { FileButton }
import widgets/toasts
import ../desk
import ../work_file
import ./start_over

pub view FileButtons() {
  <button class="ghost" aria-label="Save the work to a file" on.click={download_work()}>
    <Icon name={icons.download}/><span class="wide-only">"Save the work"</span>
  </button>
  <FileButton
    class="ghost"
    aria-label="Open saved work"
    accept=".json"
    multiple={false}
    on.files={for file in value { open_work(file) }}
  >
    <Icon name={icons.folder_open}/><span class="wide-only">"Open saved work"</span>
  </FileButton>
}

pub fn download_work() { download(work_file.write(desk.paper), "json") }

pub fn download(text: Str, extension: Str) {
  stage = if desk.valid_sign_off is none { "draft" } else { "signed" }
  Files.download(File([text], "reconciliation-{desk.closing}-{stage}.{extension}"))
}

action open_work(file: File) {
  queue if running

  if await Files.read_text(file) is some(text) and work_file.read(text) is some(paper) {
    start_over.start_over(paper, :reconcile)
  } else {
    toasts.show(
      "That isn’t a whole file of work that this page saved, so nothing has changed.",
      kind: :error,
    )
  }
}
