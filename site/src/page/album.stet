// Pictures of the canvas, which the browser keeps until they're discarded.
import browser
import icons { Icon }
import page
import widgets/dialog
import widgets/toasts
import ./studio

// Two tabs can give out the same number, so it's the id that tells pictures apart.
data Still { key id: Text, number: Int, word: Text, file: File }

const folder = "stills/"

fn Still.storage_key(self) -> Text { "{folder}{@id}/{@number}/{@word}" }

fn Still.from_storage(key: Str, file: File) -> Still? {
  (id, after_id) = (try key.strip_prefix(folder)).cut('/')
  (number, word) = (try after_id).cut('/')
  Still { id, number: try number.to_int(), word: try word, file }
}

// The newest is first.
var stills: List<Still> = []
var last_number = 0
var opened: Still? = none

live has_letters = studio.refusal is none and not studio.text.is_blank()

fn show(take still: Still) {
  @last_number = max(@last_number, still.number)
  @stills.insert(0, still)
  @stills.sort_by(other => -other.number)
}

task show_kept_stills {
  kept = await Storage.files(folder) else return
  for (key, file) in kept {
    if Still.from_storage(key, file) is some(still) { show(still) }
  }
}

fn keep(still: Still) {
  show(still)
  if not await Storage.set_file(still.storage_key(), still.file) {
    toasts.show("This browser won’t keep the picture, so save it before you leave.", kind: :warning)
  }
}

pub action freeze() {
  overlap if running

  if not @has_letters { return }
  @last_number += 1
  number = @last_number
  word = copy studio.text
  if await document.element("canvas#table").blob("image/png") is some(png) {
    file = File([png], "rainbow-letters-{number}.png", type: "image/png")
    await keep(Still { id: page.uuid(), number, word, file })
  } else {
    toasts.show("This browser wouldn’t take the picture.", kind: :error)
  }
}

action discard(still: Still) {
  overlap if running

  @stills.retain(other => other.id != still.id)
  @opened = none
  if not await Storage.set_file(still.storage_key(), none) {
    toasts.show("This browser wouldn’t erase the picture, so it may come back.", kind: :warning)
  }
}

pub view FreezeButton() {
  <button class="primary" aria-keyshortcuts="F" disabled={not @has_letters} on.click={freeze()}>
    <Icon name={icons.snowflake}/>"Freeze"
  </button>
}

pub view Album() {
  <div class="album">
    for still in @stills {
      <button
        class="plain"
        aria-label="Picture {still.number}: {still.word}"
        on.click={@opened = still}
      >
        <img file={still.file} alt=""/>
      </button>
    }
  </div>
  if @opened is some(shown) {
    <dialog.Dialog class="still" aria-label="A frozen squeeze" on.close={@opened = none}>
      <img file={shown.file} alt="“{shown.word}” between polarizing filters"/>
      <div class="row">
        <button class="primary" on.click={Files.download(shown.file)}>"Save as PNG"</button>
        <button class="ghost" on.click={discard(shown)}>"Discard"</button>
        <button class="end" on.click={@opened = none}>"Close"</button>
      </div>
    </dialog.Dialog>
  }
  <toasts.ToastList/>
}
