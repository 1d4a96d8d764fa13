// Pictures of the canvas and their tables, which the browser keeps until they're discarded.
import browser
import icons { Icon }
import page
import widgets/dialog
import widgets/toasts
import ../bench/print { PrintOffer }
import ../engine
import ./draw { png_of }
import ./shortcuts { is_undo_key }
import ./studio

// Two tabs can give out the same number, so it's the id that tells pictures apart. Older pictures
// have no table.
data Still { key id: Text, number: Int, word: Text, file: File, table: File? }

const folder = "stills/"

fn Still.storage_key(self) -> Text { "{folder}{@id}/{@number}/{@word}" }

fn table_key(id: Str) -> Text { "{folder}{id}/table" }

fn Still.from_storage(key: Str, kept: Map<Text, File>) -> Still? {
  (id, after_id) = (try key.strip_prefix(folder)).cut('/')
  (number, word) = (try after_id).cut('/')
  Still {
    id,
    number: try number.to_int(),
    word: try word,
    file: try kept.get(key),
    table: kept.get(table_key(id)),
  }
}

// The newest is first.
var stills: List<Still> = []
var last_number = 0
var opened: Still? = none
var leaves_out_crumbs = false

pub live is_open = @opened is not none

live has_letters = studio.refusal is none and not studio.text.is_blank()

fn show(take still: Still) {
  @last_number = max(@last_number, still.number)
  @stills.insert(0, still)
  @stills.sort_by(other => -other.number)
}

task show_kept_stills {
  files = await Storage.files(folder) else return
  kept = Map.of(files, entry => entry)
  for key, _ in kept {
    if Still.from_storage(key, kept) is some(still) { show(still) }
  }
}

fn keep(still: Still) {
  // Nobody sees a picture before it's on disk with its table, unless they've been warned.
  claim before show(shown) {
    toasts.show(kind: :warning) called
      or (Storage.set_file(shown.storage_key(), shown.file) returned true
        and Storage.set_file(table_key(shown.id), shown.table) returned true)
  }

  // Its table is stored first, so a reload can't leave the picture without that.
  claim before Storage.set_file(key, _) {
    key == table_key(still.id) or Storage.set_file(table_key(still.id), still.table) returned _
  }

  has_table = await Storage.set_file(table_key(still.id), still.table)
  has_picture = await Storage.set_file(still.storage_key(), still.file)
  if not has_picture {
    _ = await Storage.set_file(table_key(still.id), none)
    toasts.show("This browser won’t keep the picture, so save it before you leave.", kind: :warning)
  } else if not has_table {
    toasts.show(
      "This browser won’t keep the picture’s table, so thaw or print it before you leave.",
      kind: :warning,
    )
  }

  show(still)
}

pub fn freeze() {
  if @has_letters { studio.ask(:freeze) }
}

// Takes a picture of the canvas, which has to be showing this table.
pub action add(canvas: HTMLCanvasElement, take table_bytes: List<u8>) {
  overlap if running

  @last_number += 1
  number = @last_number
  word = copy studio.text
  if await canvas.blob("image/png") is some(png) {
    file = File([png], "rainbow-letters-{number}.png", type: "image/png")
    table = Files.from_bytes("table", "application/octet-stream", table_bytes)
    await keep(Still { id: page.uuid(), number, word, file, table })
  } else {
    toasts.show("This browser wouldn’t take the picture.", kind: :error)
  }
}

fn open(take still: Still) {
  studio.end_typing()
  @opened = still
}

action discard(still: Still) {
  overlap if running

  @stills.retain(other => other.id != still.id)
  @opened = none
  erased = await all(
    () => await Storage.set_file(table_key(still.id), none),
    () => await Storage.set_file(still.storage_key(), none),
  )

  if erased != (true, true) {
    toasts.show("This browser wouldn’t erase the picture, so it may come back.", kind: :warning)
  }
}

pub view FreezeButton() {
  <button class="primary" aria-keyshortcuts="F" disabled={not @has_letters} on.click={freeze()}>
    <Icon name={icons.snowflake}/>"Freeze"
  </button>
}

pub view Album() {
  <p class="freezing" role="status">
    if add.running { "Freezing…" }
  </p>
  <div class="album">
    if @stills.is_empty() { <p>"Frozen pictures go here."</p> }
    for still in @stills {
      <button
        class="plain"
        aria-label="Picture {still.number}: {still.word}"
        on.click={open(still)}
      >
        <img file={still.file} alt=""/>
      </button>
    }
  </div>
  if @opened is some(shown) { <Opened key={shown.id} still={shown}/> }
  <toasts.ToastList/>
}

type Contents = unread | missing | unreadable | ready(file: List<u8>, offer: PrintOffer)

fn contents_of(still: Still) -> Contents {
  table = still.table else return :missing
  file = await Files.read_bytes(table) else return :unreadable
  :ready(file, engine.print_offer(file) else return :unreadable)
}

// Reading a table takes only a moment, so a button waits for that, and doesn't start out disabled.
view Opened(still: Still) {
  var contents = Contents.unread

  live excuse = match @contents {
    :missing => "This picture was kept without its table, as all older ones were, so it can’t be thawed or printed."
    :unreadable => "This picture’s table can’t be read, so it can’t be thawed or printed."
    :unread | :ready(_, _) => ""
  }

  live offer = match @contents {
    :unread => PrintOffer { with_crumbs: true, without_crumbs: true }
    :missing | :unreadable => PrintOffer { with_crumbs: false, without_crumbs: false }
    :ready(_, offered) => offered
  }

  task read { @contents = await contents_of(still) }

  fn thaw() {
    await until @contents is not :unread
    :ready(file, _) = @contents else return
    @opened = none
    studio.ask(:thaw(file))
  }

  fn save_letters() {
    await until @contents is not :unread
    :ready(file, _) = @contents else return
    print = engine.print(file, @leaves_out_crumbs) else return
    if await png_of(print) is some(png) {
      Files.download(File([png], "rainbow-letters-{still.number}-print.png", type: "image/png"))
    } else {
      toasts.show("This browser wouldn’t make the print.", kind: :error)
    }
  }

  // The browser's own undo would reach the word box, even behind a dialog, and recast the word.
  <dialog.Dialog
    class="still"
    aria-label="A frozen squeeze"
    on.close={@opened = none}
    on.keydown={if is_undo_key(event) { event.prevent_default() }}
  >
    <img file={still.file} alt="“{still.word}” between polarizing filters"/>
    <p class="excuse" role="status">{@excuse}</p>
    <div class="row">
      <button class="primary" on.click={Files.download(still.file)}>"Save as PNG"</button>
      <div class="row">
        <button disabled={not @offer.has(@leaves_out_crumbs)} on.click={await save_letters()}>
          "Save letters only"
        </button>
        <label>
          <input
            type="checkbox"
            checked={edit @leaves_out_crumbs}
            disabled={not @offer.with_crumbs}
          />
          "Leave out crumbs"
        </label>
      </div>
      <button disabled={not @excuse.is_empty()} on.click={await thaw()}>"Thaw"</button>
      <button class="ghost" on.click={discard(still)}>"Discard"</button>
      <button class="end" on.click={@opened = none}>"Close"</button>
    </div>
  </dialog.Dialog>
}
