// Revises a folder of sweeps into a new folder, one sweep at a time.
import io
import ./curves { LimitLine }
import ./findings { Finding }
import ./reports
import ./revisions { Recall }
import ./storage { Problem }
import ./sweeps

pub data Batch { report: Text, all_pass: Bool }

// `out` gets every sweep, so that it can stand in for `folder`, and the report. If anything fails,
// it isn't made.
pub fn revise_folder(folder: Path, recall: Recall, line: LimitLine, out: Path) -> Batch {
  if io.is_within(out, folder) {
    fail Problem { message: "{out}: the revised sweeps can't go inside the folder that's read" }
  }

  listing = storage.list(folder)
  var all = List<Finding>(), report = ""
  storage.save_folder(out, (edit tree) => {
    for entry in listing.sweeps {
      (file, finding) = revise_file(entry, recall, line)
      tree.add_file(entry.name, fill: add => add(file))
      all.push(finding)
    }

    // A mistyped name would otherwise look like good news.
    if all.all(finding => finding.replaced_bands() == 0) { fail nothing_to_replace(recall) }

    report = reports.report(recall, all, listing.others)
    tree.add_file("report.txt", fill: add => add(report))
  })

  Batch { report, all_pass: all.all(finding => finding.after is :pass) }
}

// Returns the bytes to write, which are the original ones if no band was recalled.
fn revise_file(entry: io.WalkEntry, recall: Recall, line: LimitLine) -> (List<u8>, Finding) {
  file = io.read(entry.path)
  original = storage.decode_sweep(entry.path, file)
  revision = revisions.revise(original, recall) catch refused {
    fail Problem { message: "{entry.path}: {refused}" }
  }

  finding = Finding(entry.name, original, revision, line)
  (if finding.replaced_bands() == 0 { file } else { sweeps.encode(revision.sweep) }, finding)
}

fn nothing_to_replace(recall: Recall) -> Problem {
  bands = if recall.from is none and recall.through is none {
    "band"
  } else {
    "band measured on those dates"
  }

  calibration = "calibration {recall.faulty} of {recall.replacement.equipment}"
  Problem { message: "no {bands} includes {calibration}, so nothing was written" }
}
