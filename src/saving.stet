// Writes the files for --svg and --save, and has all the rules for what they may replace.

import cli
import file_changes
import file_details
import io
import ./failure { Failure }
import ./sheet { signature }

// Whether it's a file with something in it that isn't a drawing. Only its start has to be read.
fn holds_other_work(path: Path) -> Bool {
  if io.stat(path)?.kind is not some(:file) { return false }

  var input = io.reader(path)
  _ = input.fill(signature.size + "\r\n".size)
  start = input.buffered()
  rest = start.strip_prefix(signature) else return not start.is_empty()
  not (rest.is_empty() or rest.starts_with("\n") or rest.starts_with("\r\n"))
}

// A line ends with LF, CR LF or the file.
spec fn is_empty_or_a_drawing(contents: [u8]) -> Bool {
  contents.is_empty()
    or contents == signature.bytes
    or ["\n", "\r\n"].any(ending => contents.starts_with(signature + ending))
}

// A frame that's piped in could have come from any file, so comparing names wouldn't protect it.
pub fn save_sheet(out: cli.File, svg: Str) {
  // A file with something in it is replaced only if its first line is a drawing's.
  claim never uses files except [files.read, io.save_or_print]
  claim io.save_or_print.calls.size <= 1
  claim before io.save_or_print(path, _) {
    any io.stat(asked) returned found {
      path == asked and every contents: List<u8> {
        if found?.kind is some(:file) and io.holds(asked.display(), contents) {
          is_empty_or_a_drawing(contents)
        }
      }
    }
  }

  {
    if holds_other_work(out.path()) {
      fail Failure.bad_input("--svg won't replace {out.text()}, which isn't a drawing")
    }

    io.save_or_print(out.path(), add => add(svg))
  } catch io.Error(e) {
    fail Failure.write_failed("{out.text()}: {e.reason}")
  }
}

fn would_overwrite(out: cli.File) -> Failure {
  :bad_input("--save won't replace {out.text()}, which isn't empty")
}

// Neither file has to exist yet, and either name may be a link to where the other will be.
fn is_same_place(one: Path, other: Path) -> Bool {
  (a, b) = (file_details.resolve_link(one), file_details.resolve_link(other))
  io.is_same_file(a, b) or (io.is_within(a, b) and io.is_within(b, a))
}

// Refuses the file before anything is written.
pub fn check_save(out: cli.File, svg: cli.File?) {
  {
    if io.stat(out.path()) is some(stat) and stat.kind is :file and stat.size > 0 {
      fail would_overwrite(out)
    }

    if svg is some(drawing) and is_same_place(out.path(), drawing.path()) {
      fail Failure.bad_input("--save and --svg can't both write {out.text()}")
    }
  } catch io.Error(e) {
    fail Failure.write_failed("{e.unquoted()}")
  }
}

// Something may have been put in the file while the plan was being made, so each way of writing a
// file checks again.
pub fn save_frame(out: cli.File, text: Str) {
  // It makes a new file, replaces an empty one, or writes to something that isn't a file.
  claim never uses files except [
    files.read,
    io.save_new,
    file_changes.Snapshot.replace_if_unchanged,
    io.save_or_print,
  ]
  claim before file_changes.Snapshot.replace_if_unchanged(seen, _, _, _) {
    seen.bytes is some(bytes) and bytes.is_empty()
  }

  claim before io.save_or_print(path, _) {
    any io.stat(asked) returned some(stat) { path == asked and stat.kind is not :file }
  }

  {
    match io.stat(out.path())?.kind {
      none => io.save_new(file_details.resolve_link(out.path()), text)
      some(:file) => file_changes.Snapshot { bytes: [] }.replace_if_unchanged(out.path(), text)
      else => io.save_or_print(out.path(), add => add(text))
    }
  } catch io.Error(e) {
    if e.reason is :exists | :changed { fail would_overwrite(out) }
    fail Failure.write_failed("{out.text()}: {e.reason}")
  }
}
