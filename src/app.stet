// The state of the interface. There are no ports here.
import ./mapping { Mapping }
import ./trial { Trial }

pub data App { mapping: Mapping, trial: Trial, field: Size = 0 }
