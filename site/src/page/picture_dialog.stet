// A picture that's been opened, to be saved, printed, thawed or discarded.
import browser
import widgets/dialog
import widgets/toasts
import ../bench/print { PrintOffer }
import ../engine
import ./album
import ./draw { png_of }
import ./frozen_picture { FrozenPicture }
import ./shortcuts { is_undo_key }
import ./studio

var opened: FrozenPicture? = none
var leaves_out_crumbs = false

pub live is_open = @opened is not none

pub fn open(take picture: FrozenPicture) {
  studio.end_typing()
  @opened = picture
}

pub view PictureDialog() {
  if @opened is some(picture) { <Opened key={picture.id} picture={picture}/> }
}

// What's known of a picture's table.
type Contents = unread | missing | unreadable | ready(file: List<u8>, offer: PrintOffer)

fn contents_of(picture: FrozenPicture) -> Contents {
  table = picture.table else return :missing
  file = await Files.read_bytes(table) else return :unreadable
  :ready(file, engine.print_offer(file) else return :unreadable)
}

// Reading a table takes only a moment, so a button waits for that, and doesn't start out disabled.
view Opened(picture: FrozenPicture) {
  var contents = Contents.unread

  live excuse = match @contents {
    :missing => "This picture was kept without its table, as all older ones were, so it can’t be thawed or printed."
    :unreadable => "This picture’s table can’t be read, so it can’t be thawed or printed."
    :unread | :ready(_, _) => ""
  }

  live offer = match @contents {
    :unread => PrintOffer { with_crumbs: true, without_crumbs: true }
    :missing | :unreadable => PrintOffer { with_crumbs: false, without_crumbs: false }
    :ready(_, offered) => offered
  }

  task read { @contents = await contents_of(picture) }

  fn thaw() {
    await until @contents is not :unread
    :ready(file, _) = @contents else return
    @opened = none
    studio.ask(:thaw(file))
  }

  fn save_letters() {
    await until @contents is not :unread
    :ready(file, _) = @contents else return
    print = engine.print(file, @leaves_out_crumbs) else return
    if await png_of(print) is some(png) {
      Files.download(File([png], "rainbow-letters-{picture.number}-print.png", type: "image/png"))
    } else {
      toasts.show("This browser wouldn’t make the print.", kind: :error)
    }
  }

  fn discard() {
    @opened = none
    album.discard(picture)
  }

  // The browser's own undo would reach the word box, even behind a dialog, and recast the word.
  <dialog.Dialog
    class="opened"
    aria-label="A frozen squeeze"
    on.close={@opened = none}
    on.keydown={if is_undo_key(event) { event.prevent_default() }}
  >
    <img file={picture.file} alt="“{picture.word}” between polarizing filters"/>
    <p class="excuse" role="status">{@excuse}</p>
    <div class="row">
      <button class="primary" on.click={Files.download(picture.file)}>"Save as PNG"</button>
      <div class="row">
        <button disabled={not @offer.has(@leaves_out_crumbs)} on.click={await save_letters()}>
          "Save letters only"
        </button>
        <label>
          <input
            type="checkbox"
            checked={edit @leaves_out_crumbs}
            disabled={not @offer.with_crumbs}
          />
          "Leave out crumbs"
        </label>
      </div>
      <button disabled={not @excuse.is_empty()} on.click={await thaw()}>"Thaw"</button>
      <button class="ghost" on.click={discard()}>"Discard"</button>
      <button class="end" on.click={@opened = none}>"Close"</button>
    </div>
  </dialog.Dialog>
}
