// Saved plans. Each is a JSON file of its own, so a damaged one can't take the others with it.
import io
import json
import ./file_names
import ./plan { Plan }

// A larger file isn't opened, since it could use up the memory while there's paper out.
pub const max_file_bytes = 10_000_000

fn path_of(folder: Path, name: Str) -> Path {
  // A claim can't spell out a Path, so joining this to the folder is only tested.
  claim file_names.for_plan(name) called

  "{folder}/{file_names.for_plan(name)}"
}

fn encode(plan: Plan) -> Text {
  claim json.means_as_saved(result, plan)

  json.pretty(json.encode(plan)) + "\n"
}

// Returns the names of the saved plans, in order.
pub fn names(folder: Path) -> List<Text> {
  files = io.list_names(folder) catch io.Error { reason: :missing, .. } { [] }
  files.filter_map(file => file_names.plan_in(file))
}

// An unknown field is refused, since it may be a misspelled list of dodges or burns.
pub fn load(folder: Path, name: Str) -> Plan {
  claim before io.read(path, _) { path == path_of(folder, name) }

  // It reads any file that `save` could have written, and no more than that of a larger one.
  claim before io.read(_, max_bytes) { max_bytes == 10_000_000 }
  claim never uses files except [io.read]

  json.decode_saved<Plan>(io.read(path_of(folder, name), max_file_bytes))
}

pub data NameTaken {}
pub data TooLarge {}

// Fails with TooLarge if `load` would refuse the file, or else with NameTaken if there's a plan of
// that name, unless `may_replace` is true.
pub fn save(folder: Path, name: Str, plan: Plan, may_replace: Bool) {
  claim if not may_replace { io.save never called }
  claim never uses files except [io.make_folders, io.save, io.save_new]

  // It writes only this plan, and only to this name's file.
  claim before io.save(path, text, _) {
    path == path_of(folder, name) and json.means_as_saved(text, plan)
  }

  claim before io.save_new(path, text, _) {
    path == path_of(folder, name) and json.means_as_saved(text, plan)
  }

  // It writes nothing that's too large for `load`.
  claim before io.save(_, text, _) { text.size <= 10_000_000 }
  claim before io.save_new(_, text, _) { text.size <= 10_000_000 }

  // It doesn't succeed unless the write did.
  claim if succeeds { io.save returned _ or io.save_new returned _ }

  contents = encode(plan)
  if contents.size > max_file_bytes { fail TooLarge {} }

  io.make_folders(folder)
  path = path_of(folder, name)
  if may_replace { return io.save(path, contents) }
  io.save_new(path, contents) catch io.Error { reason: :exists, .. } { fail NameTaken {} }
}
