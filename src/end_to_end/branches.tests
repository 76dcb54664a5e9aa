// The branches starter, in the folder `bank`, for the other tests in this folder.
import server/scenarios { HostProcess, read_file, write_file }
import ../starters { Starter }
import ./program { open, press }
import /test/keystrokes { region_in_key }

pub const mapping_file = "bank/mapping.json"
pub const samples_file = "bank/samples.txt"
pub const export_file = "bank/agreed-mapping.html"

// Opens the branches for the first time, and presses no key. A file that isn't given is the
// starter's.
pub fn open_branches(samples: Text? = none, mapping: Text? = none) -> HostProcess {
  if mapping is some(text) {
    write_file(mapping_file, text)
    write_file(samples_file, samples else starter_samples())
    return open("bank")
  }

  if samples is some(text) { write_file(samples_file, text) }
  open("bank --new branches")
}

pub fn put_region_in_key(program: HostProcess) { press(program, region_in_key, "Ready to approve") }

pub fn starter_samples() -> Text { Starter.branches.files().1.utf8_lossy() }

// The starter's samples, with the record that has this number as `change` leaves it.
pub fn samples_with(number: Int, change: fn(Str) -> Text) -> Text {
  var lines = starter_samples().lines().map(line => copy line)
  lines[number - 1] = change(lines[number - 1])
  lines.join("\n")
}

// The starter's samples without the spaces at the ends of their lines, as many editors leave them.
pub fn stripped_samples() -> Text {
  starter_samples().lines().map(line => line.trim_end()).join("\n")
}

pub fn branch_mapping() -> Text { read_file(mapping_file) else panic("the mapping is missing") }

pub fn branch_samples() -> Text {
  read_file(samples_file) else panic("the samples are missing")
}

pub fn branch_export() -> Text? { read_file(export_file) }
