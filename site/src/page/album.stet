// The pictures that have been frozen, and not yet discarded.
import browser
import page
import widgets/toasts
import ./frozen_picture { FrozenPicture, stored_pictures, table_key }
import ./studio

// The newest is first.
pub var pictures: List<FrozenPicture> = []

var last_number = 0

pub live is_freezing = add.running

fn show(take picture: FrozenPicture) {
  @last_number = max(@last_number, picture.number)
  @pictures.insert(0, picture)
  @pictures.sort_by(other => -other.number)
}

task show_stored_pictures {
  for picture in await stored_pictures() { show(picture) }
}

// Takes a picture of the canvas, which has to be showing this table.
pub action add(canvas: HTMLCanvasElement, take table_bytes: List<u8>) {
  overlap if running

  @last_number += 1
  number = @last_number
  word = copy studio.text
  if await canvas.blob("image/png") is some(png) {
    file = File([png], "rainbow-letters-{number}.png", type: "image/png")
    table = Files.from_bytes("table", "application/octet-stream", table_bytes)
    await keep(FrozenPicture { id: page.uuid(), number, word, file, table })
  } else {
    toasts.show("This browser wouldn’t take the picture.", kind: :error)
  }
}

fn keep(picture: FrozenPicture) {
  // Nobody sees a picture before it's on disk with its table, unless they've been warned.
  claim before show(shown) {
    toasts.show(kind: :warning) called
      or (Storage.set_file(shown.storage_key(), shown.file) returned true
        and Storage.set_file(table_key(shown.id), shown.table) returned true)
  }

  // Its table is stored first, so a reload can't leave the picture without that.
  claim before Storage.set_file(key, _) {
    key == table_key(picture.id)
      or Storage.set_file(table_key(picture.id), picture.table) returned _
  }

  match await picture.store() {
    :both => {}
    :only_picture => toasts.show(
      "This browser won’t keep the picture’s table, so thaw or print it before you leave.",
      kind: :warning,
    )
    :neither => toasts.show(
      "This browser won’t keep the picture, so save it before you leave.",
      kind: :warning,
    )
  }

  show(picture)
}

pub action discard(picture: FrozenPicture) {
  overlap if running

  @pictures.retain(other => other.id != picture.id)
  if not await picture.erase() {
    toasts.show("This browser wouldn’t erase the picture, so it may come back.", kind: :warning)
  }
}
