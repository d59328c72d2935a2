// dupfolders [--near N] [--min SIZE] FOLDER...
//
// The command line and the exit codes. survey.stet has the steps of a run.
import cli
import io
import ./likeness { Limit }
import ./report
import ./selection
import ./sizes { ByteSize }
import ./survey
import ./wastes

// It writes nothing to the drive. The system may still move the access time of what it reads.
claim never uses files except [files.read]

// It reports what a survey returned, to which that function's claims apply, and leaves out only
// findings that are smaller than `--min`.
claim before report.write(tree, shown, left_out, _) {
  any cli.read<Options>(_, _, _, _, _) returned options {
    any survey.survey returned surveyed {
      surveyed.0 == tree
        and selection.is_faithful(surveyed.1, options.min_waste.bytes(), shown)
        and shown.size + left_out == surveyed.1.size
    }
  }
}

// It never promises space that acting on the report wouldn't free.
claim before report.write(tree, shown, _, _) { wastes.have_true_total(tree, shown) }

// The exit codes, apart from 0.
const some_entries_unknown: u8 = 1
const could_not_start: u8 = 2
const output_lost: u8 = 3

type Folders = List<cli.File> where it.size > 0

// Finds repeated, contained and nearly repeated folders, and then repeated files. It only reads.
data Options {
  folders: Folders,
  near: Limit = likeness.default_limit,  // how many of a near folder's files may be unmatched
  min_waste: ByteSize = sizes.zero,      // leave out findings that waste less, in bytes, K, M or G
}

Options is cli.Cli {
  folders as "FOLDER", near as "--near N", min_waste as "--min SIZE"
}

fn main() -> u8 {
  options = cli.read<Options>("dupfolders") catch e { return cli.report(e) }
  paths = options.folders.map(folder => folder.path())
  (tree, found) = survey.survey(paths, options.near) catch e {
    return io.report(could_not_start, "dupfolders: {e}")
  }

  found_count = found.size
  shown = selection.to_show(tree, found, options.min_waste.bytes())

  for warning in report.warnings(tree) { io.print_error("dupfolders: {warning}") }
  io.with_stdout(add => report.write(tree, shown, found_count - shown.size, add)) catch e {
    return io.report(output_lost, "dupfolders: the report is incomplete: {e}")
  }

  is_partial = tree.entries.any(entry => entry.problem is some(:unreadable(_) | :changed))
  if is_partial { some_entries_unknown } else { 0 }
}
