// The name of every file in a database's folder.
//
// A trial has up to two files. Its overlay file has its own copies of sectors, and its start file
// has the originals of those that it has edited. Neither is made until it has a sector to hold.
import ./stack { Layer, Stack }
import ./tables

pub const database = "database"
pub const manifest = "manifest"
const overlay_suffix = ".overlay"
const start_suffix = ".start"
const draft_prefix = ".overlay-draft-"

pub fn readers_lock(generation: u64) -> Text { "readers.{generation % 2}" }

// The file that holds the layer's own sectors: a trial's overlay file, or the database's file.
pub fn layer_file(layers: Stack, layer: Layer) -> Text {
  if layers.trials.has(layer) { owner(layers, layer).stem() + overlay_suffix } else { database }
}

// The name that a trial's overlay file will have once the trial has been reset.
pub fn next_overlay_file(layers: Stack, layer: Layer) -> Text {
  now = owner(layers, layer)
  FileOwner { ..now, revision: now.revision + 1 }.stem() + overlay_suffix
}

pub fn start_file(layers: Stack, layer: Layer) -> Text {
  owner(layers, layer).stem() + start_suffix
}

// What the names of a trial's files say about it.
pub data FileOwner { name: Text, layer: Layer, revision: Size }

fn owner(layers: Stack, layer: Layer) -> FileOwner {
  trial = layers.trials[layer]
  FileOwner { name: trial.name, layer, revision: trial.file_revision }
}

fn FileOwner.stem(self) -> Text {
  if @revision == 0 { "{@name}.{@layer}" } else { "{@name}.{@layer}.r{@revision}" }
}

// Returns none unless this could be the name of one of a trial's files.
pub fn owner_of_file(file: Str) -> FileOwner? {
  stem = try (file.strip_suffix(overlay_suffix) else file.strip_suffix(start_suffix))
  (name, some(numbers)) = stem.cut('.') else return none
  (layer, digits) = numbers.cut_text(".r")
  revision = try Size.of(try (digits else "0").to_int())
  found = FileOwner { name, layer: try layer.to_int(), revision }
  if tables.is_name(name) and found.stem() == stem { found } else { none }
}

// What a new file is called until it has its permissions.
pub fn draft(number: Int) -> Text { "{draft_prefix}{number}" }

pub fn is_draft(name: Str) -> Bool { name.strip_prefix(draft_prefix)?.to_u64() is not none }
