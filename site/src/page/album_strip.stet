// The row of thumbnails, each of which opens its picture.
import ./album
import ./picture_dialog

pub view AlbumStrip() {
  <p class="freezing" role="status">
    if album.is_freezing { "Freezing…" }
  </p>
  <div class="album">
    if album.pictures.is_empty() { <p>"Frozen pictures go here."</p> }
    for picture in album.pictures {
      <button
        class="plain"
        aria-label="Picture {picture.number}: {picture.word}"
        on.click={picture_dialog.open(picture)}
      >
        <img file={picture.file} alt=""/>
      </button>
    }
  </div>
}
