// Revises a folder of sweeps into a new folder, one sweep at a time.
import io
import ./findings { Finding }
import ./listings { PassedOver }
import ./plans { Criteria }
import ./rechecks
import ./reports
import ./revisions { Recall }
import ./storage { Problem }
import ./sweeps

pub data Batch { report: Text, is_all_clear: Bool }

// `out` gets every sweep, so that it can stand in for `folder`, and the report. If anything fails,
// it isn't made.
pub fn revise_folder(folder: Path, recall: Recall, criteria: Criteria, out: Path) -> Batch {
  // Each sweep is written under its own name, with the bytes that were judged.
  claim before storage.add_file(_, name, bytes) {
    name == "report.txt"
      or (last revise_file(entry, _, _) returned revised
        and name == entry.name
        and bytes == revised.bytes)
  }

  claim if succeeds {
    after revise_file(entry, _, _) returned revised {
      storage.add_file(name: entry.name, bytes: revised.bytes) returned _
    }
  }

  claim before revise_file(_, its_recall, its_criteria) {
    its_recall == recall and identical(its_criteria, criteria)
  }

  claim before reports.report(_, its_criteria, _, _) { identical(its_criteria, criteria) }

  // No sweep that was found is left out of the report or the overall result.
  claim if succeeds {
    last listings.list(folder) returned listing and every entry in listing.sweeps {
      any revise_file(given, _, _) returned _ { given.path == entry.path }
    }
  }

  claim before reports.report(_, _, reported, _) {
    (every revise_file(_, _, _) returned revised { reported.has(revised.finding) })
      and every finding in reported {
        any revise_file(_, _, _) returned revised { revised.finding == finding }
      }
  }

  // The folder is checked for changes after the last sweep is read, and before the report is made.
  claim before reports.report(_, _, _, _) {
    last listings.list(folder) returned listing
      and any rechecks.confirm(checked, its_listing) returned _ {
        checked == folder and identical(its_listing, listing)
      }
  }

  claim before revise_file(_, _, _) { rechecks.confirm never called }

  // Nor is anything that was passed over left out of the report, or put in its other list.
  claim before reports.report(_, _, _, passed_over) {
    last listings.list(folder) returned listing and passed_over == listing.passed_over
  }

  // The report that's saved is the one that's returned, and was made from those findings.
  claim if succeeds {
    last reports.report returned text
      and result.report == text
      and storage.add_file(name: "report.txt", bytes: text.bytes) returned _
  }

  claim if succeeds {
    last listings.list(folder) returned listing
      and result.is_all_clear
        == (listing.passed_over.unjudged.is_empty()
          and every revise_file(_, _, _) returned revised {
            revised.finding.after is :pass and revised.finding.miscased.is_empty()
          })
  }

  if io.is_within(out, folder) {
    fail Problem { message: "{out}: the revised sweeps can't go inside the folder that's read" }
  }

  listing = listings.list(folder)
  var all = List<Finding>(), report = ""
  storage.save_folder(out, (edit tree) => {
    for entry in listing.sweeps {
      RevisedFile { bytes, finding } = revise_file(entry, recall, criteria)
      storage.add_file(edit tree, entry.name, bytes)
      all.push(finding)
    }

    rechecks.confirm(folder, listing)

    // A mistyped name would otherwise look like good news.
    if all.all(finding => finding.replaced_bands() == 0) { fail nothing_to_replace(recall) }

    report = reports.report(recall, criteria, all, listing.passed_over)
    storage.add_file(edit tree, "report.txt", report)
  })

  Batch { report, is_all_clear: is_all_clear(all, listing.passed_over) }
}

// It's all clear if every product passes, no correction escaped the recall by its case, and nothing
// that may hold a sweep went unjudged.
fn is_all_clear(all: [Finding], passed_over: PassedOver) -> Bool {
  all.all(finding => finding.after is :pass and finding.miscased.is_empty())
    and passed_over.unjudged.is_empty()
}

// The bytes to write for one sweep, and what the report says about them.
data RevisedFile { bytes: List<u8>, finding: Finding }

fn revise_file(entry: io.WalkEntry, recall: Recall, criteria: Criteria) -> RevisedFile {
  claim if succeeds {
    any listings.read_listed(listed) returned file {
      listed.path == entry.path and result == revise_bytes(entry.name, file, recall, criteria)
    }
  }

  file = listings.read_listed(entry)
  revise_bytes(entry.name, file, recall, criteria) catch failure {
    reason = match failure {
      sweeps.Damage(damage) => "{damage.message}"
      sweeps.BandRefused(refused) => "{refused}"
    }

    fail Problem { message: "{entry.path}: {reason}" }
  }
}

fn revise_bytes(name: Str, take file: List<u8>, recall: Recall, criteria: Criteria) -> RevisedFile {
  claim succeeds
    == (sweeps.decode(file) returns original
      and every band in original.bands { revisions.can_revise(band, original.date, recall) })
  claim if succeeds {
    sweeps.decode(file) returns original
      and revisions.revise(original, recall) returns revision
      and sweeps.decode(result.bytes) == revision.sweep
      and result.finding == Finding(name, original, revision, criteria)
  }

  // The verdicts are those of the very bytes that were read, and that are to be written.
  claim if succeeds {
    result.finding.before == criteria.verdict(sweeps.decode(file))
      and result.finding.after == criteria.verdict(sweeps.decode(result.bytes))
  }

  // Something is listed as miscased exactly when the bytes to be written may still have the fault.
  claim if succeeds {
    result.finding.miscased.is_empty()
      == revisions.is_rid_of_fault(sweeps.decode(result.bytes), recall)
  }

  // A sweep with no recalled band is copied byte for byte.
  claim if succeeds and sweeps.decode(file) returns original {
    result.bytes == file
      or any band in original.bands { revisions.is_recalled(band, original.date, recall) }
  }

  original = sweeps.decode(file)
  revision = revisions.revise(original, recall)
  finding = Finding(name, original, revision, criteria)
  bytes = if finding.replaced_bands() == 0 { file } else { sweeps.encode(revision.sweep) }
  RevisedFile { bytes, finding }
}

// Whatever the sweeps are judged by, and whatever is ambient, the same bytes are written.
pub proof fn criteria_never_change_bytes(
  name: Str,
  file: List<u8>,
  recall: Recall,
  one: Criteria,
  other: Criteria,
) {
  claim if revise_bytes(name, file, recall, one) returns first
      and revise_bytes(name, file, recall, other) returns second {
    first.bytes == second.bytes
  }
}

fn nothing_to_replace(recall: Recall) -> Problem {
  bands = if recall.from is none and recall.through is none {
    "band"
  } else {
    "band measured on those dates"
  }

  calibration = "calibration {recall.faulty} of {recall.replacement.equipment}"
  Problem { message: "no {bands} includes {calibration}, so nothing was written" }
}
