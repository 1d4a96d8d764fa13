// A picture of the canvas with its table, and how the browser keeps the two.
import browser

// Two tabs can give out the same number, so it's the id that tells pictures apart. Older pictures
// have no table.
pub data FrozenPicture { key id: Text, number: Int, word: Text, file: File, table: File? }

// People's browsers have pictures under these keys, so they can't change.
const folder = "stills/"

pub fn FrozenPicture.storage_key(self) -> Text { "{folder}{@id}/{@number}/{@word}" }

pub fn table_key(id: Str) -> Text { "{folder}{id}/table" }

fn FrozenPicture.from_storage(key: Str, kept: Map<Text, File>) -> FrozenPicture? {
  (id, after_id) = (try key.strip_prefix(folder)).cut('/')
  (number, word) = (try after_id).cut('/')
  FrozenPicture {
    id,
    number: try number.to_int(),
    word: try word,
    file: try kept.get(key),
    table: kept.get(table_key(id)),
  }
}

pub fn stored_pictures() -> List<FrozenPicture> {
  files = await Storage.files(folder) else return []
  kept = Map.of(files, entry => entry)
  kept.keys().filter_map(key => FrozenPicture.from_storage(key, kept))
}

// How much the browser has kept. A table is no use without its picture, so it isn't left there.
pub type Stored = both | only_picture | neither

pub fn FrozenPicture.store(self) -> Stored {
  has_table = await Storage.set_file(table_key(@id), @table)
  has_picture = await Storage.set_file(@storage_key(), @file)
  if has_picture {
    return if has_table { :both } else { :only_picture }
  }

  _ = await Storage.set_file(table_key(@id), none)
  :neither
}

// Returns false if the browser wouldn't erase both.
pub fn FrozenPicture.erase(self) -> Bool {
  erased = await all(
    () => await Storage.set_file(table_key(@id), none),
    () => await Storage.set_file(@storage_key(), none),
  )

  erased == (true, true)
}
