// The hidden file that a save writes before it's renamed, such as .out.19f79b1921bbcfff.saving~ for
// `out`. A run that's killed leaves it behind, and the next save to that place takes its name.
import file_details
import file_trees
import io
import system

// The hidden name has at most this much of the output's, and up to three bytes less if that would
// cut a character.
const max_kept = 222

// Splits a path into its folder, with the slash, and its last name.
fn split(path: Str) -> (Text, List<u8>) {
  start = if path.find_last('/') is some(slash) { slash + 1 } else { 0 }
  (path[..start], system.raw_name_bytes(path[start..]))
}

// Splits a hidden name into what it has of the output's, and the tag that follows that.
fn parse_name(hidden: [u8]) -> ([u8], [u8])? {
  (kept, tag) = (try (try hidden.strip_prefix(".")).strip_suffix(".saving~")).cut_last('.')
  (kept, try tag)
}

// Whether `input` leads to an unfinished save to `out`.
pub fn is_save_to(out: Path, input: Path) -> Bool {
  // A pipe has no real path, and nor has a file that's been removed or is very deep.
  real_path = io.real_path(input) catch _ { input.display() }
  (_, hidden) = split(real_path)
  (kept, tag) = parse_name(hidden) else return false

  // A save follows a link, even to a file that isn't there yet. Where that's denied, as it is for a
  // link to standard output, it makes no hidden file.
  target = file_details.resolve_link(out) catch io.Error { reason: :denied, .. } { return false }
  (folder, name) = split(target.display())
  is_cut = name.size > max_kept
  if is_cut and not (kept.size >= max_kept - 3 and name.starts_with(kept)) { return false }

  // The limits in package.stet allow the output's hidden files, but nothing else in its folder.
  beside = concat([".", if is_cut { kept } else { name[..] }, ".", tag, ".saving~"])
  file_trees.is_unfinished(beside)
    and io.is_same_file(input, system.any_path("{folder}{system.decode_file_name(beside)}"))
}
