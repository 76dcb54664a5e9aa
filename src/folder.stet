// The folder that holds one mapping's files.
import io
import json
import ./mapping { Mapping }
import ./starters { Starter }

pub data Failure { message: LogLine }

pub fn read_mapping(folder: Path) -> Mapping {
  bytes = io.read("{folder}/mapping.json") catch e {
    if e.reason is :missing {
      fail Failure { message: "{e}. To start one, add --new branches." }
    }

    fail Failure { message: "{e}" }
  }

  json.decode_saved<Mapping>(bytes) catch e {
    fail Failure { message: "mapping.json isn't a valid mapping: {e}" }
  }
}

// Each line is a record, even a blank one.
pub fn read_samples(folder: Path) -> List<Text> {
  bytes = io.read("{folder}/samples.txt") catch e { fail Failure { message: "{e}" } }
  text = bytes.utf8() else {
    index = bytes.split('\n').list().find_where(line => line.utf8() is none)
      else panic("one of the lines isn't UTF-8")
    fail Failure { message: "line {index + 1} of samples.txt isn't UTF-8" }
  }

  text.lines().map(line => copy line)
}

// Samples that are already there are kept. The mapping is written last, so that this can be run
// again if it's cut short.
pub fn create(folder: Path, starter: Starter) {
  (mapping_bytes, samples_bytes) = starter.files()
  {
    io.make_folders(folder)
    if not io.exists("{folder}/samples.txt") { io.save_new("{folder}/samples.txt", samples_bytes) }
    io.save_new("{folder}/mapping.json", mapping_bytes)
  } catch e {
    fail Failure { message: "can't start a new mapping: {e}" }
  }
}
