// The state of the interface. There are no ports here.
import ./mapping { Mapping }

pub data App { mapping: Mapping, field: Size = 0 }
