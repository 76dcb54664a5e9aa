// The folder that holds one mapping's files.
import io
import json
import ./mapping { Mapping }

pub data Failure { message: LogLine }

pub fn read_mapping(folder: Path) -> Mapping {
  bytes = io.read("{folder}/mapping.json") catch e { fail Failure { message: "{e}" } }
  json.decode_saved<Mapping>(bytes) catch e {
    fail Failure { message: "mapping.json isn't a valid mapping: {e}" }
  }
}

// Each line is a record, even a blank one.
pub fn read_samples(folder: Path) -> List<Text> {
  bytes = io.read("{folder}/samples.txt") catch e { fail Failure { message: "{e}" } }
  text = bytes.utf8() else {
    index = bytes.split('\n').list().find_where(line => line.utf8() is none)
      else panic("one of the lines isn't UTF-8")
    fail Failure { message: "line {index + 1} of samples.txt isn't UTF-8" }
  }

  text.lines().map(line => copy line)
}
