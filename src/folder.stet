// The folder that holds one mapping's files.
import file_changes
import format { Flat }
import io
import json { Json }
import ./codes { are_matchable }
import ./hiding { Hiding }
import ./keys
import ./mapping { Mapping }
import ./piece_rules { are_parts_inside }
import ./report
import ./review { Approval, Document, Review }
import ./starters { Starter }
import ./wording { quoted }

pub data Failure { message: Text }

// What mapping.json holds. `hidden` is left out if it's empty, so that a program from before there
// was hiding can still open the file.
data Contents { mapping: Flat<Mapping>, approval: Approval? = none, hidden: List<Hiding>? = none }

Contents is Json { is_saved = true }

// What this program may find in mapping.json without anyone else having changed it: the bytes that
// it last read or saved, and those of any save since then that failed, but may have got through.
pub type KnownVersions { versions: List<List<u8>> }

pub fn encode(document: Document) -> Text {
  hidden: List<Hiding>? = if document.hidings.is_empty() { none } else { document.hidings }
  contents = Contents { mapping: Flat(document.mapping), approval: document.approval, hidden }
  json.pretty(json.encode(contents)) + "\n"
}

pub fn read_document(folder: Path) -> (Document, KnownVersions) {
  // The only known version is the one that was opened, and never a colleague's later one.
  claim io.read.calls.size <= 1
  claim if succeeds {
    last io.read(_, _) returned bytes
      and result.1.versions.size == 1
      and result.1.versions[0] == bytes
  }

  claim if succeeds {
    every field in result.0.mapping.new_fields {
      every step in field.all_steps() {
        if step is :replace(lookup) { are_matchable(lookup) }
      }
    }
  }

  claim if succeeds { are_parts_inside(result.0.mapping) }

  bytes = io.read("{folder}/mapping.json") catch e {
    if e.reason is :missing {
      fail Failure { message: "{e}. To start one, add --new branches." }
    }

    fail Failure { message: "{e}" }
  }

  contents = json.decode_saved<Contents>(bytes) catch e {
    owner = owner_of_part(bytes, e.path).map(name => "in a part that {name} reads, ") else ""
    fail Failure { message: "mapping.json isn't a valid mapping: {owner}{e}" }
  }

  if contents.mapping.value.stray_part() is some(stray) {
    fail Failure { message: "mapping.json isn't a valid mapping: {stray.explanation()}" }
  }

  for field in contents.mapping.value.new_fields {
    for step in field.all_steps() {
      if step is :replace(lookup) and lookup.padded_code() is some(code) {
        fail Failure {
          message: "mapping.json isn't a valid mapping: {field.name} lists {quoted(code)}, "
            + "but an old code can't end with a space",
        }
      }
    }
  }

  document = Document {
    mapping: contents.mapping.value,
    approval: contents.approval,
    hidings: contents.hidden else [],
  }

  (document, KnownVersions { versions: [bytes] })
}

// If the path leads into a part, returns its new field's name. The path has only that field's
// number.
fn owner_of_part(bytes: [u8], path: Str) -> Text? {
  if not path.contains(".reads.part") { return none }
  (number, _) = (try path.strip_prefix("new_fields[")).cut(']')
  whole = json.parse(bytes) catch _ { return none }
  whole.at("new_fields").item(try number.to_int()).at("name").as_text()
}

// Fails, and leaves the file alone, if someone else has changed it.
pub fn save_document(folder: Path, document: Document, edit known: KnownVersions) {
  claim never uses files except [files.read, file_changes.Snapshot.replace_if_unchanged]

  // It writes this document, and only over bytes that this program read or wrote itself.
  claim before file_changes.Snapshot.replace_if_unchanged(seen, _, bytes, _) {
    (old known).versions.any(version => version == seen.bytes) and bytes == encode(document).bytes
  }

  claim if succeeds { file_changes.Snapshot.replace_if_unchanged returned _ }

  // A colleague's version never becomes a known one.
  claim every version in known.versions {
    (old known).versions.has(version) or version == encode(document).bytes
  }

  claim if succeeds {
    known.versions.size == 1 and known.versions[0] == encode(document).bytes
  }

  bytes = encode(document).into_bytes()
  {
    seen = file_changes.snapshot("{folder}/mapping.json")
    if not known.versions.any(version => version == seen.bytes) {
      fail io.error("{folder}/mapping.json", :changed)
    }

    known.versions.push_unique(bytes)
    seen.replace_if_unchanged("{folder}/mapping.json", bytes)
  } catch e {
    if e.reason is :changed {
      fail Failure { message: "someone else has changed mapping.json" }
    }

    fail Failure { message: "{e}" }
  }

  known.versions = [bytes]
}

// Saves the document beside mapping.json, under a name that's free, and returns that name.
pub fn save_spare_copy(folder: Path, document: Document) -> Text {
  claim never uses files except [io.save_new]
  claim if succeeds {
    last io.save_new(_, bytes) returned _ and bytes == encode(document).bytes
  }

  var number = 0
  loop {
    number += 1
    name = "unsaved-{number}.json"
    io.save_new("{folder}/{name}", encode(document)) catch io.Error { reason: :exists, .. } {
      continue
    }

    return name
  }
}

pub const report_name = "agreed-mapping.html"

// Returns false, and writes nothing, unless the mapping is approved.
pub fn save_report(folder: Path, review: Review) -> Bool {
  claim never uses files except [io.save]
  claim before io.save(_, _) {
    review.approval is not none and not keys.has_collision(review.trial.key_changes)
  }

  // What it writes is this review's page, and it says that it wrote it only if it did.
  claim before io.save(_, bytes) {
    last report.page(shown, _) returned page and identical(shown, review) and bytes == page.text()
  }

  claim if succeeds and result { io.save returned _ }

  approval = review.approval else return false
  io.save("{folder}/{report_name}", report.page(review, approval).text()) catch e {
    fail Failure { message: "{e}" }
  }

  true
}

// Each line is a record, even a blank one.
pub fn read_samples(folder: Path) -> List<Text> {
  claim if succeeds {
    last io.read(_, _) returned bytes
      and bytes.utf8() is some(text)
      and result.size == text.lines().size
      and every at, line in text.lines() { result[at] == line }
  }

  bytes = io.read("{folder}/samples.txt") catch e { fail Failure { message: "{e}" } }
  text = bytes.utf8() else {
    index = bytes.split('\n').list().find_where(line => line.utf8() is none)
      else panic("one of the lines isn't UTF-8")
    fail Failure { message: "line {index + 1} of samples.txt isn't UTF-8" }
  }

  text.lines().map(line => copy line)
}

// Samples that are already there are kept. The mapping is written last, so that this can be run
// again if it's cut short.
pub fn create(folder: Path, starter: Starter) {
  claim never uses files except [files.read, io.make_folders, io.save_new]

  (mapping_bytes, samples_bytes) = starter.files()
  {
    if io.exists("{folder}/mapping.json") { fail io.error("{folder}/mapping.json", :exists) }
    io.make_folders(folder)
    if not io.exists("{folder}/samples.txt") { io.save_new("{folder}/samples.txt", samples_bytes) }
    io.save_new("{folder}/mapping.json", mapping_bytes)
  } catch e {
    fail Failure { message: "can't start a new mapping: {e}" }
  }
}
