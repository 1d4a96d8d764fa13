// Pictures of the canvas, which are kept until the page is closed.
import browser
import icons { Icon }
import widgets/dialog
import widgets/toasts
import ./studio

data Still { key number: Int, word: Text, file: File }

var stills: List<Still> = []
var frozen_count = 0
var opened: Still? = none

live has_letters = studio.refusal is none and not studio.text.is_blank()

pub action freeze() {
  overlap if running

  if not @has_letters { return }
  @frozen_count += 1
  number = @frozen_count
  word = copy studio.text
  if await document.element("canvas#table").blob("image/png") is some(png) {
    file = File([png], "rainbow-letters-{number}.png", type: "image/png")
    @stills.insert(0, Still { number, word, file })
  } else {
    toasts.show("This browser wouldn’t take the picture.", kind: :error)
  }
}

fn discard(number: Int) {
  @stills.retain(still => still.number != number)
  @opened = none
}

pub view FreezeButton() {
  <button class="primary" aria-keyshortcuts="F" disabled={not @has_letters} on.click={freeze()}>
    <Icon name={icons.snowflake}/>"Freeze"
  </button>
}

pub view Album() {
  <div class="album">
    for still in @stills {
      <button
        class="plain"
        aria-label="Picture {still.number}: {still.word}"
        on.click={@opened = still}
      >
        <img file={still.file} alt=""/>
      </button>
    }
  </div>
  if @opened is some(shown) {
    <dialog.Dialog class="still" aria-label="A frozen squeeze" on.close={@opened = none}>
      <img file={shown.file} alt="“{shown.word}” between polarizing filters"/>
      <div class="row">
        <button class="primary" on.click={Files.download(shown.file)}>"Save as PNG"</button>
        <button class="ghost" on.click={discard(shown.number)}>"Discard"</button>
        <button class="end" on.click={@opened = none}>"Close"</button>
      </div>
    </dialog.Dialog>
  }
  <toasts.ToastList/>
}
