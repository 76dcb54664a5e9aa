// Folders that were approved by earlier versions of the program.
import json
import server/scenarios { write_file }
import ./branches {
  branch_export, branch_mapping, mapping_file, open_branches, put_region_in_key, starter_samples,
  stripped_samples,
}
import ./program { approve, counts, is_blocked, open, press, quit, screen, with_folder }
import /test/keystrokes { end }

// What the program saved for these branches before a source could have pieces, with fewer spaces.
const approved_before_pieces = `
  {
    "title": "Branches",
    "old_fields": [
      {"name": "REGION", "width": 2, "is_key": true},
      {"name": "AGENCE", "width": 4, "is_key": true},
      {"name": "NOM", "width": 32, "is_key": false},
      {"name": "NOM_AR", "width": 24, "is_key": false},
      {"name": "OUVERTURE", "width": 6, "is_key": false},
      {"name": "ETAT", "width": 1, "is_key": false},
      {"name": "TEL", "width": 10, "is_key": false},
      {"name": "TELEX", "width": 5, "is_key": false}
    ],
    "new_fields": [
      {"name": "branch_id", "room": {"width": 5, "unit": "bytes"}, "role": "key",
       "source": "AGENCE", "chain": ["trim", "pad_zeros"]},
      {"name": "region", "room": {"width": 3, "unit": "bytes"}, "role": "key",
       "source": "REGION", "chain": [{"replace": {"codes": {
         "01": "TTA", "02": "ORI", "03": "FME", "04": "RSK", "05": "BMK",
         "06": "CAS", "07": "MSA", "08": "DTA", "09": "SMA"}}}]},
      {"name": "name", "room": {"width": 24, "unit": "bytes"}, "role": "required",
       "source": "NOM", "chain": ["trim", "shorten"]},
      {"name": "name_ar", "room": {"width": 31, "unit": "bytes"}, "role": "optional",
       "source": "NOM_AR", "chain": ["trim", "shorten"]},
      {"name": "opened_on", "room": {"width": 10, "unit": "bytes"}, "role": "required",
       "source": "OUVERTURE",
       "chain": [{"date": {"from": "DDMMYY", "to": "YYYY-MM-DD", "first_year": 1950}}]},
      {"name": "status", "room": {"width": 6, "unit": "bytes"}, "role": "required",
       "source": "ETAT", "chain": [{"replace": {"codes": {"A": "OPEN", "F": "CLOSED"}}}]},
      {"name": "phone", "room": {"width": 10, "unit": "bytes"}, "role": "optional",
       "source": "TEL", "chain": ["trim"]}
    ],
    "approval": {
      "by": "Salma",
      "at": "2027-01-07T15:06:28.483134Z",
      "fingerprint": "9f0be8a42d8fb973e041f0e18ee51fe818de6ca8825c302ea82d7c5fe91f2b1b"
    }
  }
  `

// What the program saved for these branches when a fingerprint didn't cover the results.
const earlier_fingerprint = "659aaaa32acfc341ebec32134b53719f7abe733cc51e7e3574e6b6b8a4f52417"

// Returns the branches' mapping.json, with an approval that an earlier program gave.
fn approved_earlier(fingerprint: Str, is_region_in_key: Bool) -> Text {
  region = `"width": 3, "unit": "bytes"}, "role": `
  approved_before_pieces
    .replace("9f0be8a42d8fb973e041f0e18ee51fe818de6ca8825c302ea82d7c5fe91f2b1b", fingerprint)
    .replace(region + `"key"`, region + if is_region_in_key { `"key"` } else { `"required"` })
}

test "a folder that was approved before there were pieces is still approved" with scenarios {
  with_folder(() => {
    program = open_branches(mapping: approved_before_pieces)
    expect screen(program).contains("Approved by Salma on 2027-01-07")
    expect counts(program) == "26 records: 19 converted 7 rejected 12 shortened 0 keys collide"
    press(program, "x", "Exported agreed-mapping.html, with 10 problems.")
  })
}

test "a folder from before there was hiding has nothing hidden, and stays approved" with scenarios {
  with_folder(() => {
    program = open_branches(mapping: approved_before_pieces)
    press(program, "2" + end, "TELEX")
    expect not screen(program).contains("hidden")
    press(program, "h", "1 hidden")
    expect quit(program) == 0 and screen(open("bank")).contains("Approved by Salma on 2027-01-07")
  })
}

test "an approval that doesn't say which results it was for no longer holds" with scenarios {
  with_folder(() => {
    first = open_branches()
    put_region_in_key(first)
    approve(first)
    expect quit(first) == 0
    saved = branch_mapping()
    fingerprint = copy json.parse(saved).at("approval").at("fingerprint").text()
    write_file(mapping_file, saved.replace(fingerprint, earlier_fingerprint))

    program = open("bank")
    shown = screen(program)
    expect shown.contains("Ready to approve") and shown.contains("region (key)")
    expect shown.contains("An earlier approval no longer holds.")
    press(program, "x", "Only an approved mapping can be exported.")
    expect branch_export() is none
    press(program, "aKarim\rx", "Exported")
    expect branch_export()?.contains("Approved by Karim") == true and quit(program) == 0
    expect screen(open("bank")).contains("Approved by Karim")
  })
}

// This was approved by a program that didn't compare the keys of lines that don't fit.
test "an earlier approval no longer holds if lines that don't fit collide" with scenarios {
  fingerprint = "204171d3c4708902f2a609c4059ea7b2f026fd42e983a689453766850435d680"
  with_folder(() => {
    program = open_branches(stripped_samples(), approved_earlier(fingerprint, false))
    expect is_blocked(program) and screen(program).contains("no longer holds")
    press(program, "x", "Only an approved mapping can be exported.")
    expect branch_export() is none
  })
}

// This was approved by a program that didn't compare the keys of lines that don't fit.
test "an earlier approval holds if lines that don't fit have no collision" with scenarios {
  fingerprint = "1c940477190217aacc09f8e882618aee126bc7f3c2e4c4882658e61879bf3920"
  with_folder(() => {
    press(open_branches(stripped_samples(), approved_earlier(fingerprint, true)), "x", "Exported")
  })
}

// This was approved by a program that took invisible characters to tell keys apart.
test "an earlier approval holds if a key has invisible characters, but collides with no other"
    with scenarios {
  fingerprint = "bd47663d7f1ab99f550cfad9d7a3b6438330e815b8b61625902fcf1bf98d8136"
  with_folder(() => {
    samples = starter_samples().replace("07 417", "07\u{200f}41\0")
    press(open_branches(samples, approved_earlier(fingerprint, false)), "x", "Exported")
  })
}
