// The folder that holds one mapping's files.
import io
import json
import ./mapping { Mapping }

pub data Failure { message: LogLine }

pub fn read_mapping(folder: Path) -> Mapping {
  bytes = io.read("{folder}/mapping.json") catch e { fail Failure { message: "{e}" } }
  json.decode_saved<Mapping>(bytes) catch e {
    fail Failure { message: "mapping.json isn't a valid mapping: {e}" }
  }
}
